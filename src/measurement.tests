test "a line shows the numbers exactly" {
  expect Measurement { strength: 512.5, stretch: 20.001 }.line("A1") == "A1\t512.5\t20.001\n"
  expect Measurement { strength: 500, stretch: 0 }.columns() == "500\t0"
}
