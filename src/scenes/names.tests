// New names with invisible characters. Those that are stored already are in earlier_builds.tests.
import server/scenarios { run_command }
import ./helpers { complained, partly_refused, printed, succeed, with_machine, wrong_words }

test "a name with an invisible character doesn't start a second specimen" with scenarios {
  input = concat([
    "record \u{feff}A1 521.5 21.3\nrecord C3 505 20\nrecord B\u{ad}2\u{200b} 498 19\n",
    "\u{feff}record D4 510 22\nrecord E5\u{e0001} 500 20\nrecord F\u{200e}6 500 20\n",
  ])
  answers = partly_refused([
    "refused line 1: the name has an invisible character, U+FEFF",
    "recorded C3",
    "refused line 3: the name has an invisible character, U+00AD",
    "refused line 4: {wrong_words}",
    "refused line 5: the name has an invisible character, U+E0001",
    "refused line 6: a specimen's name has to be one word of printable characters",
  ])
  with_machine(() => {
    succeed(["record A1 512.5 21.3", "record B2 498 19"])
    expect run_command("lab batch", input: input) == answers
    expect run_command("lab record A\u{200b}1 521.5 21.3")
      == complained(1, "the name has an invisible character, U+200B")
    expect run_command("lab list") == printed("A1\t512.5\t21.3\nB2\t498\t19\nC3\t505\t20\n")
  })
}

test "an invisible character isn't the reason if there's another" with scenarios {
  name = "A\u{200b}1"
  answers = partly_refused([
    "refused line 1: a number has to be 0 or more, with at most three decimal places",
    "refused line 2: a specimen's name has to be one word of printable characters",
    "refused line 3: {name} has no result to correct (use record to add one)",
    "refused line 4: it has no line ending, so it may have been cut short",
  ])
  with_machine(() => {
    input = "record {name} -1 1\nrecord {name}\u{200e} 1 1\ncorrect {name} 1 1\nrecord {name} 1 1"
    expect run_command("lab batch", input: input) == answers
    expect run_command("lab record {name}\u{200e} 1 1").exit_code == 2
    expect run_command("lab get {name}") == complained(1, "{name} has no result")
  })
}
