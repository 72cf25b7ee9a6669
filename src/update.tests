import ./measurement { Measurement }

const first = Measurement { strength: 512.5, stretch: 20 }
const second = Measurement { strength: 512.5, stretch: 20.001 }

fn write_of(revision: Revision) -> Update { Update { specimen: "A1", revision } }

test "a record adds a result or repeats it, and never changes it" {
  expect write_of(:recorded(first)).refusal([]) is none
  expect write_of(:recorded(first)).refusal([:recorded(first)]) is none
  expect write_of(:recorded(second)).refusal([:recorded(first)]) == :already_recorded
}

test "a correction needs a result to correct" {
  expect write_of(:corrected(second, none)).refusal([:recorded(first)]) is none
  expect write_of(:corrected(second, none)).refusal([]) == :not_recorded
}

test "a new name is refused for its first invisible character, and not for one that shows" {
  (name, refusal) = each(
    ("\u{feff}A1", some(Refusal.invisible('\u{feff}'))),
    ("A\u{2060}1\u{ad}", :invisible('\u{2060}')),
    ("试\u{e0fff}", :invisible('\u{e0fff}')),
    ("\u{3164}", :invisible('\u{3164}')),
    ("Su\u{308}d\u{2010}1", none),
  )

  expect Update { specimen: name, revision: :recorded(first) }.refusal([]) == refusal
}
