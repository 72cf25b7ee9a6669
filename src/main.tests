// The plain uses of the commands, which run the real main on a simulated machine. The folder scenes
// has more such tests, in a file for each subject.
import server/scenarios { run_command, write_file }
import ./scenes/helpers {
  already_had, complained, partly_refused, printed, succeed, text_of, with_machine,
}

test "results are recorded, corrected, looked up and listed" with scenarios {
  with_machine(() => {
    expect run_command("lab record B2 498.250 19") == printed("recorded B2\n")
    expect run_command("lab record A1 512.5 21.3") == printed("recorded A1\n")
    expect run_command("lab correct B2 489.25 19") == printed("corrected B2\n")
    expect run_command("lab get B2") == printed("B2\t489.25\t19\n")
    expect run_command("lab list") == printed("A1\t512.5\t21.3\nB2\t489.25\t19\n")
  })
}

test "a refused write changes nothing" with scenarios {
  with_machine(() => {
    succeed(["record A1 500 20", "record A1 500 20"])
    expect run_command("lab record A1 501 20")
      == complained(1, "A1 already has a different result (use correct to change it)")
    expect run_command("lab correct A2 501 20")
      == complained(1, "A2 has no result to correct (use record to add one)")
    expect run_command("lab get A2") == complained(1, "A2 has no result")
    expect run_command("lab list") == printed("A1\t500\t20\n")
  })
}

test "a correction, a withdrawal, a rename or a read doesn't create a store" with scenarios {
  with_machine(() => {
    if each(false, true) {
      write_file("lab/readme.txt", "The folder is there, with no store in it.")
    }

    for command in [
      "correct A1 500 20",
      "withdraw A1 because bent",
      "rename Al A1 because mistyped",
      "get A1",
      "history A1",
      "list",
    ] {
      expect run_command("lab {command}") == complained(3, "there's no store in lab")
    }
  })
}

test "a long listing has every result, from the table and from runs of many blocks" with scenarios {
  table_size = each(150, 10_000)
  names = List.filled_by(1000, number => "S{number.zero_pad(3)}")
  with_machine(() => {
    input = text_of(names.reversed().map(name => "record {name} 500 20"))
    expect run_command("lab --table-size {table_size} batch", input: input)
      == printed(text_of(names.reversed().map(name => "recorded {name}")))
    expect run_command("lab list") == printed(text_of(names.map(name => "{name}\t500\t20")))
  })
}

test "numbers, names, reasons and options at their edges get exact answers" with scenarios {
  bad_number = "a number has to be 0 or more, with at most three decimal places"
  with_machine(() => {
    expect run_command("lab correct S2 500 20") == complained(3, "there's no store in lab")
    records = text_of([
      "record S2 0500.250 20.0",
      "record S10 400 0",
      "",
      "record s1 9223372036854775.807 0.001",
      "record S3 9223372036854775.808 1",
      "record S3 500.0005 1",
      "record S3 500 -1",
      "record S2 500.25 21",
      "correct S3 500 20",
    ])
    expect run_command("lab --table-size 2 batch", input: records) == partly_refused([
      "recorded S2",
      "recorded S10",
      "recorded s1",
      "refused line 5: {bad_number}",
      "refused line 6: {bad_number}",
      "refused line 7: {bad_number}",
      "refused line 8: S2 already has a different result (use correct to change it)",
      "refused line 9: S3 has no result to correct (use record to add one)",
    ])
    expect run_command("lab get S2") == printed("S2\t500.25\t20\n")
    expect run_command("lab history S3") == complained(1, "S3 has no result")

    swap = text_of([
      "rename S2 spare because mixed",
      "rename S10 S2 because mixed",
      "rename spare S10 because mixed",
    ])
    renames = "{swap}{swap}rename S2 S\u{200b}4 because pasted\n"
    expect run_command("lab --table-size=1 batch", input: renames) == partly_refused([
      "renamed S2 to spare",
      "renamed S10 to S2",
      "renamed spare to S10",
      "refused line 4: {already_had("S2", 2)}",
      "refused line 5: S2 already has a result",
      "renamed spare to S10",
      "refused line 7: the name has an invisible character, U+200B",
    ])

    expect run_command("lab rename s1 -- -h because label -- torn") == printed("renamed s1 to -h\n")
    expect run_command("lab withdraw S2 --table-size 0 because bent")
      == complained(2, "--table-size: has to be at least 1 (see --help)")
    expect run_command("lab list")
      == printed("-h\t9223372036854775.807\t0.001\nS10\t500.25\t20\nS2\t400\t0\n")
  })
}
