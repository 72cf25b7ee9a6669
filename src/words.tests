test "a name is one printable word" {
  expect is_word(each("A1", "lot-7/bar.2", "Prüfstück_3"))
  expect not is_word(each("", "A 1", "A\t1", "A1\n", "A\u{a0}1", "\u{1b}[2J"))
}
