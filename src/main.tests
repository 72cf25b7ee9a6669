// The plain uses of the commands, which run the real main on a simulated machine. The folder scenes
// has more such tests, in a file for each subject.
import server/scenarios { run_command, write_file }
import ./scenes/helpers { complained, printed, succeed, text_of, with_machine }

test "results are recorded, corrected, looked up and listed" with scenarios {
  with_machine(() => {
    expect run_command("lab record B2 498.250 19") == printed("recorded B2\n")
    expect run_command("lab record A1 512.5 21.3") == printed("recorded A1\n")
    expect run_command("lab correct B2 489.25 19") == printed("corrected B2\n")
    expect run_command("lab get B2") == printed("B2\t489.25\t19\n")
    expect run_command("lab list") == printed("A1\t512.5\t21.3\nB2\t489.25\t19\n")
  })
}

test "a refused write changes nothing" with scenarios {
  with_machine(() => {
    succeed(["record A1 500 20", "record A1 500 20"])
    expect run_command("lab record A1 501 20")
      == complained(1, "A1 already has a different result (use correct to change it)")
    expect run_command("lab correct A2 501 20")
      == complained(1, "A2 has no result to correct (use record to add one)")
    expect run_command("lab get A2") == complained(1, "A2 has no result")
    expect run_command("lab list") == printed("A1\t500\t20\n")
  })
}

test "a correction, a withdrawal, a rename or a read doesn't create a store" with scenarios {
  with_machine(() => {
    if each(false, true) {
      write_file("lab/readme.txt", "The folder is there, with no store in it.")
    }

    for command in [
      "correct A1 500 20",
      "withdraw A1 because bent",
      "rename Al A1 because mistyped",
      "get A1",
      "history A1",
      "list",
    ] {
      expect run_command("lab {command}") == complained(3, "there's no store in lab")
    }
  })
}

test "a long listing has every result, from the table and from runs of many blocks" with scenarios {
  table_size = each(150, 10_000)
  names = List.filled_by(1000, number => "S{number.zero_pad(3)}")
  with_machine(() => {
    input = text_of(names.reversed().map(name => "record {name} 500 20"))
    expect run_command("lab --table-size {table_size} batch", input: input)
      == printed(text_of(names.reversed().map(name => "recorded {name}")))
    expect run_command("lab list") == printed(text_of(names.map(name => "{name}\t500\t20")))
  })
}
