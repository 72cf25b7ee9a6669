test "a line with an unknown action or a bad number is refused" {
  expect parse("remove A1 500 20") fails BadLine.wrong_words
  number = each("-1", "1.0005", "strong", "1e30")
  expect parse("record A1 {number} 20") fails BadLine.bad_number
  expect parse("record A1 500 {number}") fails BadLine.bad_number
}

test "a reason's characters are only blamed if nothing else is wrong" {
  expect parse("correct A1 500 20 because bad\u{7}grip") fails BadLine.bad_reason
  expect parse("correct A1 -5 20 because bad\u{7}grip") fails BadLine.bad_number
  expect parse("correct A\u{7}1 -5 20 because bad\u{7}grip") fails BadLine.bad_name
  expect parse("correct A\u{7}1 -5 20 since bad\u{7}grip") fails BadLine.wrong_words
  expect parse("correct A\u{7}1 -5 20 because") fails BadLine.wrong_words
  expect parse("record A1 500 20 because bad\u{7}grip") fails BadLine.wrong_words
}

test "a reason needs one character that can be seen" {
  start = each("correct A1 500 20 because", "withdraw A1 because", "rename Al A1 because")
  unseen = each("\u{200b}", "\u{200b} \u{ad}", "\u{3164}\u{fe0f}\u{e0001}")
  expect parse("{start} {unseen}") fails BadLine.bad_reason
  _ = parse("{start} {unseen} x")
  _ = parse("{start} {unseen}x")
}

test "a rename is blamed for its shape, then its names, and then its reason" {
  for line in ["rename", " rename a", "rename a because x", "rename a\u{7} b since x"] {
    expect parse(line) fails BadLine.bad_rename
  }

  expect parse("Rename a b because x") fails BadLine.wrong_words
  expect parse("rename a\u{7} b because \u{7}") fails BadLine.bad_name
  expect parse("rename a b\u{7} because \u{7}") fails BadLine.bad_name
  expect parse("rename a b because \u{7}") fails BadLine.bad_reason
}
