// The press has two inks, and the editor has a blue pencil. style.css uses the same colors.
pub data Color { red: i32, green: i32, blue: i32 }

pub const paper = Color { red: 0xf1, green: 0xe8, blue: 0xd2 }
pub const black_ink = Color { red: 0x1f, green: 0x1b, blue: 0x18 }
pub const red_ink = Color { red: 0xd6, green: 0x3d, blue: 0x1f }
pub const pencil = Color { red: 0x14, green: 0x56, blue: 0xc4 }

pub fn Color.css(self) -> Text { "#{@red.hex(2)}{@green.hex(2)}{@blue.hex(2)}" }

expect Color { red: 0xf1, green: 0x08, blue: 0 }.css() == "#f10800"
