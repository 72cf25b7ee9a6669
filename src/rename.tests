import ./samples { correction, measured }

const a_to_b = Rename("a", "b", "mistyped")
const recorded = Revision.recorded(measured(1))
const bent = Revision.withdrawn("bent")
const departed = Revision.withdrawn("renamed to b: mistyped")
const started = Revision.recorded_by_rename(measured(1), "renamed from a: mistyped")
const brought_back = Revision.corrected(measured(1), "renamed from a: mistyped")

test "each of a rename's revisions names the other specimen" {
  expect a_to_b.departure().line(2) == "2\twithdrawn\t\t\trenamed to b: mistyped\n"
  expect a_to_b.arrival(measured(1), is_first: true).line(1)
    == "1\trecorded\t1\t20\trenamed from a: mistyped\n"
  expect a_to_b.arrival(measured(1), is_first: false).line(3)
    == "3\tcorrected\t1\t20\trenamed from a: mistyped\n"
}

test "a rename needs a result to move, and then a name without one" {
  expect a_to_b.refusal([recorded], []) is none
  expect a_to_b.refusal([:earlier(measured(1))], [recorded, bent]) is none
  expect a_to_b.refusal([], [recorded]) == :nothing_to_rename
  expect a_to_b.refusal([recorded, bent], [recorded]) == :nothing_to_rename
  expect a_to_b.refusal([recorded], [recorded]) == :name_taken
}

test "a rename is in effect only while both histories end with it" {
  expect a_to_b.is_in_effect([recorded, departed], [started])
  expect a_to_b.is_in_effect([recorded, departed], [recorded, bent, brought_back])
  expect a_to_b.refusal([recorded, departed, bent], [started]) == :nothing_to_rename

  targets: List<List<Revision>> = [
    [],
    [started, correction(2)],
    [started, brought_back],
    [recorded, bent, :corrected(measured(2), "renamed from a: mistyped")],
  ]
  expect a_to_b.refusal([recorded, departed], each(targets)) == :nothing_to_rename
}

test "a rename that both histories have isn't made again, but half of one doesn't stop it" {
  back = Revision.corrected(measured(each(1, 2)), "it was right")
  expect a_to_b.refusal([recorded, departed, back], [started, bent]) == :repeats(2)
  expect a_to_b.refusal([recorded, departed, back], [started]) == :name_taken
  expect a_to_b.refusal([recorded, departed, back], [recorded, bent]) is none
  expect a_to_b.refusal([recorded], [recorded, brought_back, bent]) is none
}

test "a name with an invisible character can be brought back, but not started" {
  rename = Rename("a", "b\u{200b}", "mistyped")
  expect rename.refusal([recorded], []) == :invisible('\u{200b}')
  expect rename.refusal([], []) == :nothing_to_rename
  expect rename.refusal([recorded], [:earlier(measured(1)), bent]) is none
}
