import ./halftone { Tone }

test "dots cover the share of the paper that their tone asks for" {
  amount = each(0.1, 0.3, 0.6)
  var pixels = List.filled(4 * width * height, u8(7))
  print(edit pixels, Screen(_ => Tone { black: amount }))

  // The pattern repeats every twelve pixels, so one square of it will do.
  var darkness = 0.0
  for y in 100..112 {
    for x in 100..112 {
      at = 4 * (y * width + x)
      if pixels[at + 3] > 0 { darkness += (241.0 - F64(pixels[at])) / (241.0 - 31.0) }
    }
  }

  expect (darkness / 144.0).is_near(amount, 0.03)
}
