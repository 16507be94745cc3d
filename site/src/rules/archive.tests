test "the numbering and the record outlast the fifty issues that are kept" {
  var archive = Archive {}
  archive.file("Cow did it", "Agnes", 9.0)
  for _ in 0..60 { archive.file("Nun did it", "Maud", 2.0) }
  expect archive.issues.size == 50 and archive.latest_number() == 61 and archive.record_turns == 9.0
}

test "the numbering starts again when it has run out" {
  last = Issue { number: Int.max_value(), headline: "Cow did it", accused: "Agnes", turns: 9.0 }
  var archive = Archive { issues: [last] }
  archive.file("Nun did it", "Maud", 2.0)
  expect archive.latest_number() == 1
}
