// The press has two inks, and the editor has a blue pencil. style.css uses the same colors.
pub const paper = "#f1e8d2"
pub const black = "#1f1b18"
pub const red = "#d63d1f"
pub const pencil = "#1456c4"

pub const text_face = "Georgia, 'Times New Roman', 'Liberation Serif', serif"

pub const headline_face =
  "'Arial Narrow', 'Liberation Sans Narrow', sans-serif-condensed, Impact, sans-serif"
