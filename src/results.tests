test "a name is one printable word" {
  expect is_word(each("A1", "lot-7/bar.2", "Prüfstück_3"))
  expect not is_word(each("", "A 1", "A\t1", "A1\n", "A\u{a0}1", "\u{1b}[2J"))
}

test "a line shows the numbers exactly" {
  expect Measurement { strength: 512.5, stretch: 20.001 }.line("A1") == "A1\t512.5\t20.001\n"
  expect Measurement { strength: 500, stretch: 0 }.columns() == "500\t0"
}
