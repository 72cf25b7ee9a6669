// Files that are lost, changed, put back or not the store's own.
import server/scenarios {
  becomes_true, main_host, read_file, read_file_bytes, remove_file, run_command, start_command,
  write_file,
}
import ../samples { write_over }
import ./helpers {
  complained, expect_every_command_refuses, log_in, printed, succeed, text_of, with_machine,
}

test "a store that has lost a file says so, and nothing is written over it" with scenarios {
  (lost, kept) = each(("results.log", "00000001.run"), ("00000001.run", "results.log"))
  with_machine(() => {
    succeed(["record A1 500 20", "record B2 400 10", "correct A1 501 21"])
    before = read_file_bytes("lab/{kept}")
    remove_file("lab/{lost}")
    for command in ["list", "get B2", "history B2", "record C3 1 1", "correct B2 1 1"] {
      expect run_command("lab {command}")
        == complained(3, "the store is damaged: lab/{lost} is missing")
    }

    expect before is not none and read_file_bytes("lab/{kept}") == before
  })
}

test "damage to a correction is reported, and the older value isn't given" with scenarios {
  file = each("lab/results.log", "lab/00000003.run")
  with_machine(() => {
    succeed(["record A1 1 1", "record B2 1 1", "record C3 1 1", "record D4 1 1"])
    succeed(["correct A1 2 2", "correct B2 2 2", "correct A1 3 3"])
    specimen = if file.ends_with(".log") { "A1" } else { "B2" }
    var contents = read_file_bytes(file) else panic("the store has that file")
    at = contents.find_bytes(specimen) else panic("the file has the correction")
    contents[at] = 'Z'
    write_file(file, contents)

    for command in ["get {specimen}", "history {specimen}", "list"] {
      outcome = run_command("lab {command}")
      expect outcome.exit_code == 3 and outcome.stdout == ""
      expect outcome.stderr.starts_with("specimens: the store is damaged: {file} can't be read")
    }
  })
}

test "zeros over the end of a correction are reported, and the older value isn't given"
    with scenarios {
  with_machine(() => {
    succeed(["record A1 500 20", "correct A1 501 21"])
    var log = log_in("lab")
    wiped_from = log.size - 20
    log[wiped_from..].fill(0)
    write_file("lab/results.log", log)

    for command in ["get A1", "history A1", "list", "record B2 1 1"] {
      expect run_command("lab {command}")
        == complained(3, "the store is damaged: lab/results.log can't be read from byte 130")
    }

    expect log_in("lab") == log
  })
}

test "a log with a correction missing, repeated or out of order is reported" with scenarios {
  with_machine(() => {
    for command in ["record A 1 1", "correct A 2 2", "correct A 3 3", "record B 4 4"] {
      expect run_command("lab {command}").exit_code == 0
    }

    log = log_in("lab")
    (first, second) = (log[128..187], log[187..246])
    for middle in [concat([first]), concat([first, first]), concat([second, first])] {
      expect_every_command_refuses(concat([log[..128], middle, log[246..]]), "A")
    }
  })
}

// Each correction takes 64 bytes, so the sector has just the same layout as the one before it.
test "a log with a sector that repeats the one before it is reported" with scenarios {
  names = List.filled_by(40, number => "S{(number + 1).zero_pad(4)}")
  with_machine(() => {
    records = text_of(names.map(name => "record {name} 500 20"))
    expect run_command("lab batch", input: records).exit_code == 0
    for name in names {
      expect run_command("lab correct {name} 510 21").exit_code == 0
    }

    log = log_in("lab")
    expect_every_command_refuses(concat([log[..2048], log[1536..2048], log[2560..]]), "S0020")
  })
}

test "an old copy of the log is reported, and the runs written since aren't removed"
    with scenarios {
  with_machine(() => {
    succeed(["record A1 500 20"])
    old_log = log_in("lab")
    succeed(["correct A1 501 21", "record B2 400 10", "record C3 300 5", "record D4 200 2"])
    new_log = log_in("lab")

    write_file("lab/results.log", old_log)
    outcome = run_command("lab {each("correct Z9 1 1", "record Z9 1 1", "get A1", "list")}")
    write_file("lab/results.log", new_log)
    expect run_command("lab list") == printed("A1\t501\t21\nB2\t400\t10\nC3\t300\t5\nD4\t200\t2\n")
    expect outcome.exit_code == 3 and outcome.stdout == ""
  })
}

test "a batch acknowledges nothing more once an old log is copied over its own" with scenarios {
  with_machine(() => {
    succeed(["record A 1 1"])
    old_log = log_in("lab")
    process = start_command("lab --table-size 3 batch")
    process.type_text("record B 1 1\nrecord C 1 1\nrecord D 1 1\n")
    answers = "recorded B\nrecorded C\nrecorded D\n"
    expect becomes_true(1s, () => process.stdout() == answers)

    main_host().run_function(() => write_over("lab/results.log", old_log))
    process.type_text("record E 1 1\n")
    process.close_input()
    expect process.wait_for_exit(1m) == 3
    expect process.stdout() == answers
    expect log_in("lab") == old_log
  })
}

test "a lab's own file that's named like a run isn't removed" with scenarios {
  with_machine(() => {
    process = start_command("lab --table-size 1 batch")
    process.type_text("record A1 500 20\n")
    expect becomes_true(1s, () => process.stdout() == "recorded A1\n")

    write_file("lab/20270106.run", "the day's raw data")
    process.type_text("record B2 400 10\n")
    process.close_input()
    expect becomes_true(1s, () => process.exit_code() == 0)
    expect read_file("lab/20270106.run") == "the day's raw data"

    expect run_command("lab record C3 300 5") == complained(
      3,
      "the store is damaged: its log is an old copy, or lab/20270106.run isn't one of its runs",
    )
    expect read_file("lab/20270106.run") == "the day's raw data"
  })
}
