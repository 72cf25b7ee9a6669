// Moving a result to another name.
import server/scenarios { run_command }
import ./helpers {
  already_had, complained, partly_refused, printed, succeed, text_of, with_machine,
}

test "results are renamed and swapped, and each history names the other" with scenarios {
  lab = "lab --table-size {each(1, 2, 3, 100)}"
  with_machine(() => {
    first_batch = text_of([
      "record Al 512.5 21.3",
      "correct Al 521.5 21.3",
      "record B2 498 19",
      "record C3 505 20",
      "rename Z9 B2 because mistyped",
      "rename Al B2 because mistyped",
      "rename Al Al because mistyped",
      "rename Al A1",
      "rename Al A1 because",
      "withdraw C3 because \u{200b} \u{ad}",
    ])
    expect run_command("{lab} batch", input: first_batch) == partly_refused([
      "recorded Al",
      "corrected Al",
      "recorded B2",
      "recorded C3",
      "refused line 5: Z9 has no result to rename",
      "refused line 6: B2 already has a result",
      "refused line 7: Al already has a result",
      "refused line 8: expected rename OLD NEW because REASON",
      "refused line 9: expected rename OLD NEW because REASON",
      "refused line 10: a reason has to be printable",
    ])

    expect run_command("{lab} rename Al A1 because 'label was' misread")
      == printed("renamed Al to A1\n")
    second_batch = text_of([
      "rename Al A1 because label was misread",
      "rename Al D4 because mistyped",
      "record A1 521.50 21.3",
      "rename B2 spare because swapped",
      "rename C3 B2 because swapped",
      "rename spare C3 because swapped",
      "correct A1 520 21.3",
    ])
    expect run_command("{lab} batch", input: second_batch) == partly_refused([
      "renamed Al to A1",
      "refused line 2: Al has no result to rename",
      "recorded A1",
      "renamed B2 to spare",
      "renamed C3 to B2",
      "renamed spare to C3",
      "corrected A1",
    ])

    expect run_command("lab get Al")
      == complained(1, "Al was withdrawn: renamed to A1: label was misread")
    expect run_command("lab history A1") == printed(text_of([
      "1\trecorded\t521.5\t21.3\trenamed from Al: label was misread",
      "2\tcorrected\t520\t21.3\t",
    ]))
    expect run_command("lab history B2") == printed(text_of([
      "1\trecorded\t498\t19\t",
      "2\twithdrawn\t\t\trenamed to spare: swapped",
      "3\tcorrected\t505\t20\trenamed from C3: swapped",
    ]))
    expect run_command("lab rename A1 D4").exit_code == 2
    expect run_command("lab list") == printed("A1\t520\t21.3\nB2\t505\t20\nC3\t498\t19\n")
  })
}

test "a swap that's sent again isn't undone, unless it has a new reason" with scenarios {
  swap = text_of([
    "rename A1 spare because mixed",
    "rename B2 A1 because mixed",
    "rename spare B2 because mixed",
  ])
  answers = "renamed A1 to spare\nrenamed B2 to A1\nrenamed spare to B2\n"
  with_machine(() => {
    succeed(["record A1 500 20", "record B2 400 10"])
    expect run_command("lab batch", input: swap) == printed(answers)
    expect run_command("lab batch", input: swap) == partly_refused([
      "refused line 1: {already_had("A1", 2)}",
      "refused line 2: A1 already has a result",
      "renamed spare to B2",  // Both histories still end with this one.
    ])
    expect run_command("lab list") == printed("A1\t400\t10\nB2\t500\t20\n")

    expect run_command("lab batch", input: swap.replace("mixed", "not mixed")) == printed(answers)
    expect run_command("lab list") == printed("A1\t500\t20\nB2\t400\t10\n")
  })
}
