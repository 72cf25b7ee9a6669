test "a filter has all that was added, and few others" {
  var filter = Filter.new(2000)
  for number in 0..2000 { filter.add("S{number}") }

  var false_hits = 0
  for number in 0..2000 {
    expect filter.may_have("S{number}")
    if filter.may_have("T{number}") { false_hits += 1 }
  }

  expect false_hits < 20
}

test "the hashing is the one that saved runs were written with" {
  var filter = Filter.new(8)
  for specimen in ["A1", "B2", "C3"] { filter.add(specimen) }
  expect filter.words == [0, 76598594240518400, 1649334550560]
}
