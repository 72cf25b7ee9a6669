const first = Measurement { strength: 512.5, stretch: 20 }
const second = Measurement { strength: 512.5, stretch: 20.001 }

fn write_of(revision: Revision) -> Update { Update { specimen: "A1", revision } }

test "a record adds a result or repeats it, and never changes it" {
  expect write_of(:recorded(first)).refusal([]) is none
  expect write_of(:recorded(first)).refusal([:recorded(first)]) is none
  expect write_of(:recorded(second)).refusal([:recorded(first)]) == :already_recorded
}

test "a correction needs a result to correct" {
  expect write_of(:corrected(second, none)).refusal([:recorded(first)]) is none
  expect write_of(:corrected(second, none)).refusal([]) == :not_recorded
}

test "a name is one printable word" {
  expect is_word(each("A1", "lot-7/bar.2", "Prüfstück_3"))
  expect not is_word(each("", "A 1", "A\t1", "A1\n", "A\u{a0}1", "\u{1b}[2J"))
}

test "a new name is refused for its first invisible character, and not for one that shows" {
  (name, refusal) = each(
    ("\u{feff}A1", some(Refusal.invisible('\u{feff}'))),
    ("A\u{2060}1\u{ad}", :invisible('\u{2060}')),
    ("试\u{e0fff}", :invisible('\u{e0fff}')),
    ("\u{3164}", :invisible('\u{3164}')),
    ("Su\u{308}d\u{2010}1", none),
  )

  expect Update { specimen: name, revision: :recorded(first) }.refusal([]) == refusal
}

test "a line shows the numbers exactly" {
  expect second.line("A1") == "A1\t512.5\t20.001\n"
  expect Measurement { strength: 500, stretch: 0 }.columns() == "500\t0"
}
