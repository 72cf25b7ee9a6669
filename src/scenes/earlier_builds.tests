// Stores that earlier builds wrote.
import server/scenarios { check_all_or_nothing, read_file_bytes, run_command, write_file }
import ../earlier_files {
  earlier_log, earlier_newer_run, earlier_older_run, first_version_log, invisible_names_log,
  invisible_names_run, invisible_reasons_log, invisible_reasons_run,
}
import ./helpers {
  complained, expect_every_command_refuses, listing_and_histories, log_in, printed, succeed,
  text_of, with_machine,
}

fn write_earlier_store() {
  write_file("lab/00000002.run", earlier_older_run)
  write_file("lab/00000003.run", earlier_newer_run)
  write_file("lab/results.log", earlier_log)
}

fn write_invisible_names_store() {
  write_file("lab/00000001.run", invisible_names_run)
  write_file("lab/results.log", invisible_names_log)
}

fn write_invisible_reasons_store() {
  write_file("lab/00000001.run", invisible_reasons_run)
  write_file("lab/results.log", invisible_reasons_log)
}

test "a log of the first version is read, and the next writer replaces it" with scenarios {
  with_machine(() => {
    write_file("lab/results.log", first_version_log)
    expect run_command("lab list") == printed("A1\t501\t21\n")

    succeed(["record B2 400 10"])
    expect run_command("lab list") == printed("A1\t501\t21\nB2\t400\t10\n")
    expect log_in("lab").starts_with("sequence log 4\n")
  })
}

test "a log of the third version shows a repeated append once a writer has replaced it"
    with scenarios {
  with_machine(() => {
    write_invisible_reasons_store()
    expect run_command("lab record Al 1 1").exit_code == 1
    size = log_in("lab").size
    expect run_command("lab correct Al 502 22") == printed("corrected Al\n")
    expect run_command("lab list") == printed("Al\t502\t22\n")

    log = log_in("lab")
    expect_every_command_refuses(concat([log, log[size..]]), "Al")
  })
}

test "an earlier build's newest result is revision 1, through every flush and merge"
    with scenarios {
  (name, value) = each(("A1", 4), ("B2", 2), ("C3", 1))
  first_line = "1\tearlier\t{value}\t{value}\t\n"
  with_machine(() => {
    write_earlier_store()
    expect run_command("lab history {name}") == printed(first_line)

    succeed(["record {name} {value} {value}", "correct {name} {value} {value}"])
    for number in 0..10 {
      expect run_command("lab history {name}")
        == printed("{first_line}2\tcorrected\t{value}\t{value}\t\n")
      expect run_command("lab history D4") == printed("1\tearlier\t1\t1\t\n")
      succeed(["record S{number} 1 1"])
    }

    expect read_file_bytes("lab/00000002.run") is none
  })
}

test "whatever fails in the first write to an earlier build's store, its results are kept"
    with scenarios {
  with_machine(() => {
    write_earlier_store()
    check_all_or_nothing("lab --table-size 1 correct B2 5 5", reads: listing_and_histories)
  })
}

test "a stored name with an invisible character is listed, looked up, repeated, corrected and withdrawn"
    with scenarios {
  (marked, spaced) = ("\u{feff}H7-01", "B\u{200b}2")
  (name, strength, stretch) = each((marked, "512.5", "21.3"), (spaced, "498", "19"))
  repeats = each(0, 4)  // These aren't logged, but the first replaces the log with a current one.
  later_names = List.filled_by(each(0, 4), number => "S{number}")
  with_machine(() => {
    write_invisible_names_store()
    for _ in 0..repeats { succeed(["record H7-01 521.5 21.3"]) }
    for later in later_names { succeed(["record {later} 1 1"]) }

    // Four new specimens are enough to flush the log's name and merge the run's.
    expect log_in("lab").contains(spaced) == later_names.is_empty()
    expect (read_file_bytes("lab/00000001.run") is not none) == later_names.is_empty()

    later_lines = text_of(later_names.map(later => "{later}\t1\t1"))
    listing = "{spaced}\t498\t19\nH7-01\t521.5\t21.3\n{later_lines}{marked}\t512.5\t21.3\n"
    line = "{name}\t{strength}\t{stretch}\n"
    expect run_command("lab list") == printed(listing)
    expect run_command("lab get {name}") == printed(line)

    expect run_command("lab record {name} {strength} {stretch}") == printed("recorded {name}\n")
    expect run_command("lab record {name} 1 1")
      == complained(1, "{name} already has a different result (use correct to change it)")
    expect run_command("lab correct {name} 2 2") == printed("corrected {name}\n")

    input = "record {name} 2 2\ncorrect {name} 3 3\nrecord {name} 3 3\n"
    expect run_command("lab --table-size 1 batch", input: input)
      == printed("recorded {name}\ncorrected {name}\nrecorded {name}\n")
    expect run_command("lab list") == printed(listing.replace(line, "{name}\t3\t3\n"))

    expect run_command("lab withdraw {name} because double") == printed("withdrawn {name}\n")
    expect run_command("lab list") == printed(listing.replace(line, ""))
    succeed(["correct {name} 4 4 because single"])
    expect run_command("lab history {name}") == printed(text_of([
      "1\tearlier\t{strength}\t{stretch}\t",
      "2\tcorrected\t2\t2\t",
      "3\tcorrected\t3\t3\t",
      "4\twithdrawn\t\t\tdouble",
      "5\tcorrected\t4\t4\tsingle",
    ]))
  })
}

test "a rename moves a result off a name with an invisible character, and starts no such name"
    with scenarios {
  spaced = "B\u{200b}2"
  with_machine(() => {
    write_invisible_names_store()
    succeed(["rename {spaced} B2 because pasted"])
    expect run_command("lab rename B2 B\u{ad}2 because pasted")
      == complained(1, "the name has an invisible character, U+00AD")
    expect run_command("lab get B2") == printed("B2\t498\t19\n")

    succeed(["rename B2 {spaced} because it was right"])
    expect run_command("lab get {spaced}") == printed("{spaced}\t498\t19\n")
  })
}

test "a stored reason with nothing but invisible characters stays as it is" with scenarios {
  with_machine(() => {
    write_invisible_reasons_store()
    for number in 0..each(0, 4) { succeed(["record S{number} 1 1"]) }
    expect run_command("lab get B2") == complained(1, "B2 was withdrawn: \u{200b}")
    expect run_command("lab history Al")
      == printed("1\trecorded\t500\t20\t\n2\tcorrected\t501\t21\t\u{ad}\n")
  })
}
