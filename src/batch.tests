test "a line with an unknown action or a bad number is refused" {
  expect parse("remove A1 500 20") fails BadLine.wrong_words
  number = each("-1", "1.0005", "strong", "1e30")
  expect parse("record A1 {number} 20") fails BadLine.bad_number
  expect parse("record A1 500 {number}") fails BadLine.bad_number
}
