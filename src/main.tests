// These tests run the real main on a simulated machine.
import server/scenarios {
  CommandResult, becomes_true, check_all_or_nothing, check_concurrent, main_host, power_loss,
  run_command, start_command, wait, write_file,
}
import ./samples { copy_with_links }
import ./scenes/helpers {
  already_had, complained, partly_refused, printed, succeed, text_of, with_machine, wrong_words,
}

test "results are recorded, corrected, looked up and listed" with scenarios {
  with_machine(() => {
    expect run_command("lab record B2 498.250 19") == printed("recorded B2\n")
    expect run_command("lab record A1 512.5 21.3") == printed("recorded A1\n")
    expect run_command("lab correct B2 489.25 19") == printed("corrected B2\n")
    expect run_command("lab get B2") == printed("B2\t489.25\t19\n")
    expect run_command("lab list") == printed("A1\t512.5\t21.3\nB2\t489.25\t19\n")
  })
}

test "a refused write changes nothing" with scenarios {
  with_machine(() => {
    succeed(["record A1 500 20", "record A1 500 20"])
    expect run_command("lab record A1 501 20")
      == complained(1, "A1 already has a different result (use correct to change it)")
    expect run_command("lab correct A2 501 20")
      == complained(1, "A2 has no result to correct (use record to add one)")
    expect run_command("lab get A2") == complained(1, "A2 has no result")
    expect run_command("lab list") == printed("A1\t500\t20\n")
  })
}

test "a name with an invisible character doesn't start a second specimen" with scenarios {
  input = concat([
    "record \u{feff}A1 521.5 21.3\nrecord C3 505 20\nrecord B\u{ad}2\u{200b} 498 19\n",
    "\u{feff}record D4 510 22\nrecord E5\u{e0001} 500 20\nrecord F\u{200e}6 500 20\n",
  ])
  answers = partly_refused([
    "refused line 1: the name has an invisible character, U+FEFF",
    "recorded C3",
    "refused line 3: the name has an invisible character, U+00AD",
    "refused line 4: {wrong_words}",
    "refused line 5: the name has an invisible character, U+E0001",
    "refused line 6: a specimen's name has to be one word of printable characters",
  ])
  with_machine(() => {
    succeed(["record A1 512.5 21.3", "record B2 498 19"])
    expect run_command("lab batch", input: input) == answers
    expect run_command("lab record A\u{200b}1 521.5 21.3")
      == complained(1, "the name has an invisible character, U+200B")
    expect run_command("lab list") == printed("A1\t512.5\t21.3\nB2\t498\t19\nC3\t505\t20\n")
  })
}

test "an invisible character isn't the reason if there's another" with scenarios {
  name = "A\u{200b}1"
  answers = partly_refused([
    "refused line 1: a number has to be 0 or more, with at most three decimal places",
    "refused line 2: a specimen's name has to be one word of printable characters",
    "refused line 3: {name} has no result to correct (use record to add one)",
    "refused line 4: it has no line ending, so it may have been cut short",
  ])
  with_machine(() => {
    input = "record {name} -1 1\nrecord {name}\u{200e} 1 1\ncorrect {name} 1 1\nrecord {name} 1 1"
    expect run_command("lab batch", input: input) == answers
    expect run_command("lab record {name}\u{200e} 1 1").exit_code == 2
    expect run_command("lab get {name}") == complained(1, "{name} has no result")
  })
}

test "a bad number is refused, and never rounded" with scenarios {
  with_machine(() => {
    succeed(["record A1 500 20"])
    number = each("-1", "1.0005", "strong", "1e30")
    expect run_command("lab correct A1 {number} 20").exit_code == 2
    expect run_command("lab correct A1 500 {number}").exit_code == 2
    expect run_command("lab list") == printed("A1\t500\t20\n")
  })
}

test "a correction, a withdrawal, a rename or a read doesn't create a store" with scenarios {
  with_machine(() => {
    if each(false, true) {
      write_file("lab/readme.txt", "The folder is there, with no store in it.")
    }

    for command in [
      "correct A1 500 20",
      "withdraw A1 because bent",
      "rename Al A1 because mistyped",
      "get A1",
      "history A1",
      "list",
    ] {
      expect run_command("lab {command}") == complained(3, "there's no store in lab")
    }
  })
}

table Concurrent | arguments: Str {
  record         | "lab record B2 400 10"
  rival_record   | "lab record B2 401 11"
  correct        | "lab correct A1 503 23"
  withdraw       | "lab withdraw A1 because bent"
  rename         | "lab --table-size 1 rename A1 B2 because mistyped"
  merge          | "lab --table-size 1 correct A1 502 22"
  get            | "lab get C3"
  history        | "lab history A1"
  list           | "lab list"
}

test "two commands at once act as if one ran after the other" with scenarios {
  set_time_limit(120s)
  first = each(Concurrent.all)
  second = each(Concurrent.all)
  with_machine(() => {
    succeed(["record A1 500 20", "record C3 300 5", "correct A1 501 21", "record D4 200 2"])
    check_concurrent(first.arguments, second.arguments, reads: ["lab list", "lab history A1"])
  })
}

test "two commands that both create the store don't lose each other's result" with scenarios {
  with_machine(() => {
    check_concurrent("lab record A1 500 20", "lab --table-size 1 record B2 400 10", reads: [
      "lab list",
    ])
  })
}

test "a batch answers each line in order, and goes on after a refusal" with scenarios {
  input = concat([
    "record B2 400 10\r\n\ncorrect B2 401 11\nrecord B2 400 10\ncorrect A1 1 1\n",
    "record A1 500\nrecord A1 -5 1\nrecord A\u{1b}1 5 1\n",
    [0xff, '\n'],
    "record\tA1  500 20\nrecord C3 300 2",
  ])
  answers = partly_refused([
    "recorded B2",
    "corrected B2",
    "refused line 4: B2 already has a different result (use correct to change it)",
    "refused line 5: A1 has no result to correct (use record to add one)",
    "refused line 6: {wrong_words}",
    "refused line 7: a number has to be 0 or more, with at most three decimal places",
    "refused line 8: a specimen's name has to be one word of printable characters",
    "refused line 9: it isn't UTF-8",
    "recorded A1",
    "refused line 11: it has no line ending, so it may have been cut short",
  ])
  table_size = each(1, 100)
  with_machine(() => {
    expect run_command("lab --table-size {table_size} batch", input: input) == answers
    expect run_command("lab list") == printed("A1\t500\t20\nB2\t401\t11\n")
  })
}

test "a batch answers a line as it arrives, and doesn't hold up readers" with scenarios {
  with_machine(() => {
    process = start_command("lab batch")
    process.type_text("record A1 500 20\nrecord B2 4")
    expect becomes_true(1s, () => process.stdout() == "recorded A1\n")
    expect run_command("lab list") == printed("A1\t500\t20\n")
    expect run_command("lab history A1") == printed("1\trecorded\t500\t20\t\n")

    process.type_text("00 10\n")
    expect becomes_true(1s, () => process.stdout() == "recorded A1\nrecorded B2\n")
    power_loss()
    expect run_command("lab list") == printed("A1\t500\t20\nB2\t400\t10\n")
  })
}

test "a batch joins a line that arrives in several pieces" with scenarios {
  with_machine(() => {
    process = start_command("lab batch")
    for piece in ["record A1 5", "00", " 2", "0\nrecord A1", " 1 1\n"] {
      process.type_text(piece)
      wait(1s)
    }

    expect process.stdout()
      == "recorded A1\nrefused line 2: A1 already has a different result (use correct to change it)\n"
    expect run_command("lab list") == printed("A1\t500\t20\n")
  })
}

test "a batch skips a byte-order mark before its first line" with scenarios {
  with_machine(() => {
    expect run_command("lab batch", input: "\u{feff}record A1 512.5 21.3\r\nrecord B2 498 19\r\n")
      == printed("recorded A1\nrecorded B2\n")
    expect run_command("lab list") == printed("A1\t512.5\t21.3\nB2\t498\t19\n")
  })
}

test "a batch skips only one byte-order mark, which needs no write after it" with scenarios {
  input = concat([
    "\u{feff}\nrecord S\u{fc}d-1 500 20\nrecord Su\u{308}d-1 501 20\n",
    "record 试\u{2010}1 502 20\nrecord G7\u{fe0f} 503 20\n",
  ])
  with_machine(() => {
    expect run_command("lab batch", input: "\u{feff}") == printed("")
    expect run_command("lab batch", input: input) == partly_refused([
      "recorded S\u{fc}d-1",
      "recorded Su\u{308}d-1",
      "recorded 试\u{2010}1",
      "refused line 5: the name has an invisible character, U+FE0F",
    ])
    expect run_command("lab batch", input: "\u{feff}\u{feff}record H8 500 20\nrecord H9 500 20\n")
      == partly_refused(["refused line 1: {wrong_words}", "recorded H9"])
    expect run_command("lab list")
      == printed("H9\t500\t20\nSu\u{308}d-1\t501\t20\nS\u{fc}d-1\t500\t20\n试\u{2010}1\t502\t20\n")
  })
}

// Kinds of line, each with the reason that it's refused for.
table SentLine | bytes: List<u8>                      | reason: Str? {
  blank        | concat(["\r"])                       | none
  good         | concat(["record A1 500 20"])         | none
  marked       | concat(["\u{feff}record A1 500 20"]) | wrong_words
  only_mark    | concat(["\u{feff}"])                 | wrong_words
  part_of_mark | [0xef, 0xbb]                         | "it isn't UTF-8"
  marked_name  | concat(["record \u{feff}A1 500 20"]) | "the name has an invisible character, U+FEFF"
}

fn answers_to(lines: [SentLine], unfinished: SentLine?) -> CommandResult {
  var answers = List<Text>()
  for index, line in lines {
    if line.reason is some(reason) { answers.push("refused line {index + 1}: {reason}\n") }
    if line is :good { answers.push("recorded A1\n") }
  }

  if unfinished is some(line) and line is not :blank {
    reason = "it has no line ending, so it may have been cut short"
    answers.push("refused line {lines.size + 1}: {reason}\n")
  }

  exit_code = if answers.any(answer => answer.starts_with("refused")) { 1 } else { 0 }
  CommandResult { exit_code, stdout: answers.join("") }
}

type PieceSize = Int where 1 <= it <= 40

test "a batch gets the same answers with or without a byte-order mark, however its bytes arrive" (
  lines: List<SentLine>,
  unfinished: SentLine?,
  piece_sizes: List<PieceSize>,
) with scenarios {
  var text = lines.flat_map(line => concat([line.bytes, "\n"]))
  if unfinished is some(line) { text.extend(line.bytes) }

  with_machine(() => {
    for mark in ["", "\u{feff}"] {
      // Text that begins with U+FEFF can't be saved without a mark, since that would be one.
      if mark.is_empty() and text.starts_with("\u{feff}") { continue }

      process = start_command("lab batch")
      var unsent = concat([mark, text])
      for size in piece_sizes {
        process.type_bytes(unsent.first_items(size))
        unsent.remove_range(0, min(size, unsent.size))
        wait(1s)
      }

      process.type_bytes(unsent)
      process.close_input()
      exit_code = process.wait_for_exit(1m) else panic("the batch's input has ended")
      expect CommandResult { exit_code, stdout: process.stdout() } == answers_to(lines, unfinished)
    }
  })
}

test "a long listing has every result, from the table and from runs of many blocks" with scenarios {
  table_size = each(150, 10_000)
  names = List.filled_by(1000, number => "S{number.zero_pad(3)}")
  with_machine(() => {
    input = text_of(names.reversed().map(name => "record {name} 500 20"))
    expect run_command("lab --table-size {table_size} batch", input: input)
      == printed(text_of(names.reversed().map(name => "recorded {name}")))
    expect run_command("lab list") == printed(text_of(names.map(name => "{name}\t500\t20")))
  })
}

test "a history has each revision in order, even within one batch, and no repeat" with scenarios {
  input = text_of([
    "record A1 500 20",
    "correct A1 500 20",
    "correct A1 501.5 21",
    "correct A1 501.50 21",
    "record A1 501.5 21",
  ])
  with_machine(() => {
    expect run_command("lab --table-size {each(1, 2, 100)} batch", input: input)
      == printed("recorded A1\ncorrected A1\ncorrected A1\ncorrected A1\nrecorded A1\n")
    expect run_command("lab history A1") == printed(text_of([
      "1\trecorded\t500\t20\t",
      "2\tcorrected\t500\t20\t",
      "3\tcorrected\t501.5\t21\t",
    ]))
    expect run_command("lab history A2") == complained(1, "A2 has no result")
  })
}

test "an old batch that's sent again doesn't undo a later correction" with scenarios {
  input = "record A1 500 20\ncorrect A1 501 21\n"
  with_machine(() => {
    expect run_command("lab batch", input: input) == printed("recorded A1\ncorrected A1\n")
    succeed(["correct A1 502 22"])
    expect run_command("lab batch", input: input) == partly_refused([
      "refused line 1: A1 already has a different result (use correct to change it)",
      "refused line 2: {already_had("A1", 2)}",
    ])
    expect run_command("lab correct A1 501.0 21") == complained(1, already_had("A1", 2))
    expect run_command("lab history A1") == printed(text_of([
      "1\trecorded\t500\t20\t",
      "2\tcorrected\t501\t21\t",
      "3\tcorrected\t502\t22\t",
    ]))
  })
}

test "a reason is kept with single spaces, and a new one makes an old change again" with scenarios {
  with_machine(() => {
    succeed(["record A1 500 20", "correct A1 501 21 because ' read\tat' '' -5 °C -ish"])
    succeed(["correct A1 501 21"])
    expect run_command("lab batch", input: "correct A1 501 21 because read  at -5\t°C -ish \r\n")
      == partly_refused(["refused line 1: {already_had("A1", 2)}"])
    succeed(["correct A1 501 21 because because"])
    expect run_command("lab history A1") == printed(text_of([
      "1\trecorded\t500\t20\t",
      "2\tcorrected\t501\t21\tread at -5 °C -ish",
      "3\tcorrected\t501\t21\t",
      "4\tcorrected\t501\t21\tbecause",
    ]))
  })
}

test "a command with a malformed reason changes nothing" with scenarios {
  ending = each(
    "because",
    "because ' '",
    "slipped",
    "'because it slipped'",
    "because a\u{7}b",
    "because a\u{a0}b",
    "because \u{200b} \u{ad}",
  )
  with_machine(() => {
    succeed(["record A1 500 20"])
    expect run_command("lab correct A1 501 21 {ending}").exit_code == 2
    expect run_command("lab withdraw A1 {ending}").exit_code == 2
    expect run_command("lab rename A1 B2 {ending}").exit_code == 2
    expect run_command("lab record A1 500 20 because new").exit_code == 2
    expect run_command("lab history A1") == printed("1\trecorded\t500\t20\t\n")
  })
}

test "results are corrected, withdrawn and brought back, and the history says why" with scenarios {
  with_machine(() => {
    first_batch = text_of([
      "record A1 512.5 21.3",
      "record B2 498 19",
      "record C3 505 20",
      "correct A1 521.5 21.3",
      "correct A1 521.50 21.3",
      "correct A1 520 21.3 because  area\tmeasured again \r",
      "record A1 520 21.3",
      "correct A1 521.5 21.3",
      "withdraw Z9 because mistyped",
      "withdraw B2",
      "correct B2 498 .5 19",
      "correct B2 499 19 because",
      "record D4 500 20 because new",
      "withdraw B2 because bad\u{7}grip",
    ])
    expect run_command("lab batch", input: first_batch) == partly_refused([
      "recorded A1",
      "recorded B2",
      "recorded C3",
      "corrected A1",
      "corrected A1",
      "corrected A1",
      "recorded A1",
      "refused line 8: {already_had("A1", 2)}",
      "refused line 9: Z9 has no result to withdraw",
      "refused line 10: {wrong_words}",
      "refused line 11: {wrong_words}",
      "refused line 12: {wrong_words}",
      "refused line 13: {wrong_words}",
      "refused line 14: a reason has to be printable",
    ])

    expect run_command("lab withdraw A1 because 'broke outside' the gauge")
      == printed("withdrawn A1\n")
    second_batch = text_of([
      "withdraw A1 because broke outside the gauge",
      "record A1 520 21.3",
      "correct A1 519 21",
      "correct A1 521.5 21.3",
      "correct A1 520 21.3 because area measured again",
      "correct A1 520 21.3 because B2 was meant",
      "withdraw A1 because broke outside the gauge",
      "withdraw B2 because broke outside the gauge",
      "withdraw B2 because slipped in the grips",
      "correct A1 520 21.3 because checked at 23 °C",
      "correct C3 505 20",
      "record D4 500 20",
    ])
    expect run_command("lab --table-size 1 batch", input: second_batch) == partly_refused([
      "withdrawn A1",
      "refused line 2: A1 was withdrawn (use correct with a reason to bring it back)",
      "refused line 3: A1 was withdrawn (use correct with a reason to bring it back)",
      "refused line 4: {already_had("A1", 2)}",
      "refused line 5: {already_had("A1", 3)}",
      "corrected A1",
      "refused line 7: {already_had("A1", 4)}",
      "withdrawn B2",
      "withdrawn B2",
      "corrected A1",
      "corrected C3",
      "recorded D4",
    ])

    expect run_command("lab history A1") == printed(text_of([
      "1\trecorded\t512.5\t21.3\t",
      "2\tcorrected\t521.5\t21.3\t",
      "3\tcorrected\t520\t21.3\tarea measured again",
      "4\twithdrawn\t\t\tbroke outside the gauge",
      "5\tcorrected\t520\t21.3\tB2 was meant",
      "6\tcorrected\t520\t21.3\tchecked at 23 °C",
    ]))
    expect run_command("lab get B2") == complained(1, "B2 was withdrawn: slipped in the grips")
    expect run_command("lab history B2") == printed(text_of([
      "1\trecorded\t498\t19\t",
      "2\twithdrawn\t\t\tbroke outside the gauge",
      "3\twithdrawn\t\t\tslipped in the grips",
    ]))
    expect run_command("lab withdraw C3").exit_code == 2
    expect run_command("lab list") == printed("A1\t520\t21.3\nC3\t505\t20\nD4\t500\t20\n")
  })
}

test "results are renamed and swapped, and each history names the other" with scenarios {
  lab = "lab --table-size {each(1, 2, 3, 100)}"
  with_machine(() => {
    first_batch = text_of([
      "record Al 512.5 21.3",
      "correct Al 521.5 21.3",
      "record B2 498 19",
      "record C3 505 20",
      "rename Z9 B2 because mistyped",
      "rename Al B2 because mistyped",
      "rename Al Al because mistyped",
      "rename Al A1",
      "rename Al A1 because",
      "withdraw C3 because \u{200b} \u{ad}",
    ])
    expect run_command("{lab} batch", input: first_batch) == partly_refused([
      "recorded Al",
      "corrected Al",
      "recorded B2",
      "recorded C3",
      "refused line 5: Z9 has no result to rename",
      "refused line 6: B2 already has a result",
      "refused line 7: Al already has a result",
      "refused line 8: expected rename OLD NEW because REASON",
      "refused line 9: expected rename OLD NEW because REASON",
      "refused line 10: a reason has to be printable",
    ])

    expect run_command("{lab} rename Al A1 because 'label was' misread")
      == printed("renamed Al to A1\n")
    second_batch = text_of([
      "rename Al A1 because label was misread",
      "rename Al D4 because mistyped",
      "record A1 521.50 21.3",
      "rename B2 spare because swapped",
      "rename C3 B2 because swapped",
      "rename spare C3 because swapped",
      "correct A1 520 21.3",
    ])
    expect run_command("{lab} batch", input: second_batch) == partly_refused([
      "renamed Al to A1",
      "refused line 2: Al has no result to rename",
      "recorded A1",
      "renamed B2 to spare",
      "renamed C3 to B2",
      "renamed spare to C3",
      "corrected A1",
    ])

    expect run_command("lab get Al")
      == complained(1, "Al was withdrawn: renamed to A1: label was misread")
    expect run_command("lab history A1") == printed(text_of([
      "1\trecorded\t521.5\t21.3\trenamed from Al: label was misread",
      "2\tcorrected\t520\t21.3\t",
    ]))
    expect run_command("lab history B2") == printed(text_of([
      "1\trecorded\t498\t19\t",
      "2\twithdrawn\t\t\trenamed to spare: swapped",
      "3\tcorrected\t505\t20\trenamed from C3: swapped",
    ]))
    expect run_command("lab rename A1 D4").exit_code == 2
    expect run_command("lab list") == printed("A1\t520\t21.3\nB2\t505\t20\nC3\t498\t19\n")
  })
}

test "a swap that's sent again isn't undone, unless it has a new reason" with scenarios {
  swap = text_of([
    "rename A1 spare because mixed",
    "rename B2 A1 because mixed",
    "rename spare B2 because mixed",
  ])
  answers = "renamed A1 to spare\nrenamed B2 to A1\nrenamed spare to B2\n"
  with_machine(() => {
    succeed(["record A1 500 20", "record B2 400 10"])
    expect run_command("lab batch", input: swap) == printed(answers)
    expect run_command("lab batch", input: swap) == partly_refused([
      "refused line 1: {already_had("A1", 2)}",
      "refused line 2: A1 already has a result",
      "renamed spare to B2",  // Both histories still end with this one.
    ])
    expect run_command("lab list") == printed("A1\t400\t10\nB2\t500\t20\n")

    expect run_command("lab batch", input: swap.replace("mixed", "not mixed")) == printed(answers)
    expect run_command("lab list") == printed("A1\t500\t20\nB2\t400\t10\n")
  })
}

test "a batch refuses a line with a carriage return between its words" with scenarios {
  input = concat([
    "record A 1 1\ncorrect A 2 2 because slipped -- see photo\ncorrect A 3 3\n\rrecord B 2 2\r \r\n",
    "withdraw A because slipped\rcorrect B 3 3\r\nrecord C 1 1\rrecord D 2 2\r\nrecord E \r 1 1\n",
    "\r\r\nrecord F 1 1\rrecord G 2 2\r",
  ])
  with_machine(() => {
    expect run_command("lab batch", input: input) == partly_refused([
      "recorded A",
      "corrected A",
      "corrected A",
      "recorded B",
      "refused line 5: it has a carriage return between its words",
      "refused line 6: it has a carriage return between its words",
      "refused line 7: it has a carriage return between its words",
      "refused line 9: it has no line ending, so it may have been cut short",
    ])
    expect run_command("lab batch", input: concat(["record\r", [0xff], " 1 1\n"]))
      == partly_refused(["refused line 1: it isn't UTF-8"])
    expect run_command("lab list") == printed("A\t3\t3\nB\t2\t2\n")

    // In a command's reason, it's still white space.
    succeed(["withdraw A because 'it\rslipped'"])
    expect run_command("lab get A") == complained(1, "A was withdrawn: it slipped")
  })
}

test "every argument after because belongs to the reason" with scenarios {
  with_machine(() => {
    succeed(["record A 1 1"])
    input = "correct A 2 2 because slipped -- see photo\ncorrect A 3 3\n"
    expect run_command("lab batch", input: input) == printed("corrected A\ncorrected A\n")
    expect run_command("lab correct A 2 2 because slipped -- see photo")
      == complained(1, already_had("A", 2))
    expect run_command("lab list") == printed("A\t3\t3\n")

    expect run_command("lab withdraw A because see -h") == printed("withdrawn A\n")
    expect run_command("lab --table-size 1 correct A 4 4 because x --table-size=3 y --table-size")
      == printed("corrected A\n")
    expect run_command("lab rename A because because --help") == printed("renamed A to because\n")
    expect run_command("lab history A") == printed(text_of([
      "1\trecorded\t1\t1\t",
      "2\tcorrected\t2\t2\tslipped -- see photo",
      "3\tcorrected\t3\t3\t",
      "4\twithdrawn\t\t\tsee -h",
      "5\tcorrected\t4\t4\tx --table-size=3 y --table-size",
      "6\twithdrawn\t\t\trenamed to because: --help",
    ]))
    expect run_command("lab history because --table-size 5")
      == printed("1\trecorded\t4\t4\trenamed from A: --help\n")
  })
}

table ReasonWord | text: Str {
  plain          | "bent"
  number         | "3"
  because        | "because"
  command        | "withdraw"
  dashes         | "--"
  short_help     | "-h"
  long_help      | "--help"
  option         | "--table-size"
  joined_option  | "--table-size=3"
  unknown_option | "-x"
}

// What may come between a command's operands, before its reason.
table Aside     | text: Str {
  option        | "--table-size 1"
  joined_option | "--table-size=1"
  dashes        | "--"
}

table Explained | operands: List<Text> {
  correct       | ["correct", "because", "2", "2"]
  withdraw      | ["withdraw", "because"]
  rename        | ["rename", "because", "withdraw"]
}

// The command's store and its specimen are both named because.
test "a command stores the same reason as a batch line, whatever its words" (
  explained: Explained,
  aside: (Aside, u8)?,
  first_word: ReasonWord,
  other_words: List<ReasonWord>,
) with scenarios {
  reason = ([first_word] + other_words).map(word => word.text).join(" ")
  var operands: List<Text> = ["because"]
  operands.extend(explained.operands)
  if aside is some((kind, place)) {
    earliest = if kind is :dashes { 2 } else { 0 }  // No command is looked for after --.
    operands.insert(earliest + place % (operands.size + 1 - earliest), kind.text)
  }

  with_machine(() => {
    for store in ["lab", "because"] {
      expect run_command("{store} record because 1 1").exit_code == 0
    }

    answer = run_command("lab batch", input: "{explained.operands.join(" ")} because {reason}\n")
    expect answer.exit_code == 0
    expect run_command("{operands.join(" ")} because {reason}") == answer

    revisions = run_command("because history because")
    expect revisions.stdout.ends_with("{reason}\n")
    expect revisions == run_command("lab history because")
  })
}

test "options still work before a reason, and after a because that begins none" with scenarios {
  with_machine(() => {
    succeed(["record A 1 1"])
    for command in [
      "withdraw A -h because bent",
      "withdraw because -h",
      "withdraw A bent because -h",
      "rename A because -h",
      "correct A 2 2 -h",
      "record B 1 1 because -h",
    ] {
      outcome = run_command("lab {command}")
      expect outcome.exit_code == 0 and outcome.stdout.starts_with("usage: ")
    }

    expect run_command("lab correct A -2 2 because -h").exit_code == 2
    expect run_command("lab withdraw A --table-size 0 because bent").exit_code == 2
    expect run_command("lab history A") == printed("1\trecorded\t1\t1\t\n")

    succeed(["rename A -- -h because mistyped"])
    expect run_command("lab list") == printed("-h\t1\t1\n")
  })
}

fn link_copy() {
  main_host().run_function(() => copy_with_links("lab", "copy"))
}

test "a write to a store doesn't change one that shares its files by hard links" with scenarios {
  (written, other) = each(("copy", "lab"), ("lab", "copy"))
  with_machine(() => {
    succeed(["record A 1 1"])
    link_copy()
    expect run_command("{written} correct A 2 2") == printed("corrected A\n")
    expect run_command("{other} get A") == printed("A\t1\t1\n")
    expect run_command("{written} get A") == printed("A\t2\t2\n")
  })
}

const reads_of_both: List<Text> = ["lab list", "lab history A1", "copy list", "copy history A1"]

test "a store and its hard-linked copy can be written at once" with scenarios {
  second = each("copy correct A1 3 3", "copy --table-size 1 correct A1 3 3", "copy history A1")
  with_machine(() => {
    succeed(["record A1 1 1", "record B2 1 1", "record C3 1 1"])
    link_copy()
    check_concurrent("lab correct A1 2 2", second, reads: reads_of_both)
  })
}

test "whatever fails in the first write to a hard-linked copy, both stores are kept"
    with scenarios {
  with_machine(() => {
    succeed(["record A1 1 1", "record B2 1 1", "record C3 1 1"])
    link_copy()
    check_all_or_nothing("copy correct A1 2 2", reads: reads_of_both)
  })
}
