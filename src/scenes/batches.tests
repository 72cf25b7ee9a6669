// How a batch reads its lines and answers them.
import server/scenarios {
  CommandResult, becomes_true, power_loss, run_command, start_command, wait,
}
import ./helpers { complained, partly_refused, printed, succeed, with_machine, wrong_words }

test "a batch answers each line in order, and goes on after a refusal" with scenarios {
  input = concat([
    "record B2 400 10\r\n\ncorrect B2 401 11\nrecord B2 400 10\ncorrect A1 1 1\n",
    "record A1 500\nrecord A1 -5 1\nrecord A\u{1b}1 5 1\n",
    [0xff, '\n'],
    "record\tA1  500 20\nrecord C3 300 2",
  ])
  answers = partly_refused([
    "recorded B2",
    "corrected B2",
    "refused line 4: B2 already has a different result (use correct to change it)",
    "refused line 5: A1 has no result to correct (use record to add one)",
    "refused line 6: {wrong_words}",
    "refused line 7: a number has to be 0 or more, with at most three decimal places",
    "refused line 8: a specimen's name has to be one word of printable characters",
    "refused line 9: it isn't UTF-8",
    "recorded A1",
    "refused line 11: it has no line ending, so it may have been cut short",
  ])
  table_size = each(1, 100)
  with_machine(() => {
    expect run_command("lab --table-size {table_size} batch", input: input) == answers
    expect run_command("lab list") == printed("A1\t500\t20\nB2\t401\t11\n")
  })
}

test "a batch answers a line as it arrives, and doesn't hold up readers" with scenarios {
  with_machine(() => {
    process = start_command("lab batch")
    process.type_text("record A1 500 20\nrecord B2 4")
    expect becomes_true(1s, () => process.stdout() == "recorded A1\n")
    expect run_command("lab list") == printed("A1\t500\t20\n")
    expect run_command("lab history A1") == printed("1\trecorded\t500\t20\t\n")

    process.type_text("00 10\n")
    expect becomes_true(1s, () => process.stdout() == "recorded A1\nrecorded B2\n")
    power_loss()
    expect run_command("lab list") == printed("A1\t500\t20\nB2\t400\t10\n")
  })
}

test "a batch joins a line that arrives in several pieces" with scenarios {
  with_machine(() => {
    process = start_command("lab batch")
    for piece in ["record A1 5", "00", " 2", "0\nrecord A1", " 1 1\n"] {
      process.type_text(piece)
      wait(1s)
    }

    expect process.stdout()
      == "recorded A1\nrefused line 2: A1 already has a different result (use correct to change it)\n"
    expect run_command("lab list") == printed("A1\t500\t20\n")
  })
}

test "a batch refuses a line with a carriage return between its words" with scenarios {
  input = concat([
    "record A 1 1\ncorrect A 2 2 because slipped -- see photo\ncorrect A 3 3\n\rrecord B 2 2\r \r\n",
    "withdraw A because slipped\rcorrect B 3 3\r\nrecord C 1 1\rrecord D 2 2\r\nrecord E \r 1 1\n",
    "\r\r\nrecord F 1 1\rrecord G 2 2\r",
  ])
  with_machine(() => {
    expect run_command("lab batch", input: input) == partly_refused([
      "recorded A",
      "corrected A",
      "corrected A",
      "recorded B",
      "refused line 5: it has a carriage return between its words",
      "refused line 6: it has a carriage return between its words",
      "refused line 7: it has a carriage return between its words",
      "refused line 9: it has no line ending, so it may have been cut short",
    ])
    expect run_command("lab batch", input: concat(["record\r", [0xff], " 1 1\n"]))
      == partly_refused(["refused line 1: it isn't UTF-8"])
    expect run_command("lab list") == printed("A\t3\t3\nB\t2\t2\n")

    // In a command's reason, it's still white space.
    succeed(["withdraw A because 'it\rslipped'"])
    expect run_command("lab get A") == complained(1, "A was withdrawn: it slipped")
  })
}

test "a batch skips a byte-order mark before its first line" with scenarios {
  with_machine(() => {
    expect run_command("lab batch", input: "\u{feff}record A1 512.5 21.3\r\nrecord B2 498 19\r\n")
      == printed("recorded A1\nrecorded B2\n")
    expect run_command("lab list") == printed("A1\t512.5\t21.3\nB2\t498\t19\n")
  })
}

test "a batch skips only one byte-order mark, which needs no write after it" with scenarios {
  input = concat([
    "\u{feff}\nrecord S\u{fc}d-1 500 20\nrecord Su\u{308}d-1 501 20\n",
    "record 试\u{2010}1 502 20\nrecord G7\u{fe0f} 503 20\n",
  ])
  with_machine(() => {
    expect run_command("lab batch", input: "\u{feff}") == printed("")
    expect run_command("lab batch", input: input) == partly_refused([
      "recorded S\u{fc}d-1",
      "recorded Su\u{308}d-1",
      "recorded 试\u{2010}1",
      "refused line 5: the name has an invisible character, U+FE0F",
    ])
    expect run_command("lab batch", input: "\u{feff}\u{feff}record H8 500 20\nrecord H9 500 20\n")
      == partly_refused(["refused line 1: {wrong_words}", "recorded H9"])
    expect run_command("lab list")
      == printed("H9\t500\t20\nSu\u{308}d-1\t501\t20\nS\u{fc}d-1\t500\t20\n试\u{2010}1\t502\t20\n")
  })
}

// Kinds of line, each with the reason that it's refused for.
table SentLine | bytes: List<u8>                      | reason: Str? {
  blank        | concat(["\r"])                       | none
  good         | concat(["record A1 500 20"])         | none
  marked       | concat(["\u{feff}record A1 500 20"]) | wrong_words
  only_mark    | concat(["\u{feff}"])                 | wrong_words
  part_of_mark | [0xef, 0xbb]                         | "it isn't UTF-8"
  marked_name  | concat(["record \u{feff}A1 500 20"]) | "the name has an invisible character, U+FEFF"
}

fn answers_to(lines: [SentLine], unfinished: SentLine?) -> CommandResult {
  var answers = List<Text>()
  for index, line in lines {
    if line.reason is some(reason) { answers.push("refused line {index + 1}: {reason}\n") }
    if line is :good { answers.push("recorded A1\n") }
  }

  if unfinished is some(line) and line is not :blank {
    reason = "it has no line ending, so it may have been cut short"
    answers.push("refused line {lines.size + 1}: {reason}\n")
  }

  exit_code = if answers.any(answer => answer.starts_with("refused")) { 1 } else { 0 }
  CommandResult { exit_code, stdout: answers.join("") }
}

type PieceSize = Int where 1 <= it <= 40

test "a batch gets the same answers with or without a byte-order mark, however its bytes arrive" (
  lines: List<SentLine>,
  unfinished: SentLine?,
  piece_sizes: List<PieceSize>,
) with scenarios {
  var text = lines.flat_map(line => concat([line.bytes, "\n"]))
  if unfinished is some(line) { text.extend(line.bytes) }

  with_machine(() => {
    for mark in ["", "\u{feff}"] {
      // Text that begins with U+FEFF can't be saved without a mark, since that would be one.
      if mark.is_empty() and text.starts_with("\u{feff}") { continue }

      process = start_command("lab batch")
      var unsent = concat([mark, text])
      for size in piece_sizes {
        process.type_bytes(unsent.first_items(size))
        unsent.remove_range(0, min(size, unsent.size))
        wait(1s)
      }

      process.type_bytes(unsent)
      process.close_input()
      exit_code = process.wait_for_exit(1m) else panic("the batch's input has ended")
      expect CommandResult { exit_code, stdout: process.stdout() } == answers_to(lines, unfinished)
    }
  })
}
