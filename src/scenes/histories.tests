// Corrections, withdrawals and repeats, and the history that they leave.
import server/scenarios { run_command }
import ./helpers {
  already_had, complained, partly_refused, printed, succeed, text_of, with_machine, wrong_words,
}

test "a history has each revision in order, even within one batch, and no repeat" with scenarios {
  input = text_of([
    "record A1 500 20",
    "correct A1 500 20",
    "correct A1 501.5 21",
    "correct A1 501.50 21",
    "record A1 501.5 21",
  ])
  with_machine(() => {
    expect run_command("lab --table-size {each(1, 2, 100)} batch", input: input)
      == printed("recorded A1\ncorrected A1\ncorrected A1\ncorrected A1\nrecorded A1\n")
    expect run_command("lab history A1") == printed(text_of([
      "1\trecorded\t500\t20\t",
      "2\tcorrected\t500\t20\t",
      "3\tcorrected\t501.5\t21\t",
    ]))
    expect run_command("lab history A2") == complained(1, "A2 has no result")
  })
}

test "results are corrected, withdrawn and brought back, and the history says why" with scenarios {
  with_machine(() => {
    first_batch = text_of([
      "record A1 512.5 21.3",
      "record B2 498 19",
      "record C3 505 20",
      "correct A1 521.5 21.3",
      "correct A1 521.50 21.3",
      "correct A1 520 21.3 because  area\tmeasured again \r",
      "record A1 520 21.3",
      "correct A1 521.5 21.3",
      "withdraw Z9 because mistyped",
      "withdraw B2",
      "correct B2 498 .5 19",
      "correct B2 499 19 because",
      "record D4 500 20 because new",
      "withdraw B2 because bad\u{7}grip",
    ])
    expect run_command("lab batch", input: first_batch) == partly_refused([
      "recorded A1",
      "recorded B2",
      "recorded C3",
      "corrected A1",
      "corrected A1",
      "corrected A1",
      "recorded A1",
      "refused line 8: {already_had("A1", 2)}",
      "refused line 9: Z9 has no result to withdraw",
      "refused line 10: {wrong_words}",
      "refused line 11: {wrong_words}",
      "refused line 12: {wrong_words}",
      "refused line 13: {wrong_words}",
      "refused line 14: a reason has to be printable",
    ])

    expect run_command("lab withdraw A1 because 'broke outside' the gauge")
      == printed("withdrawn A1\n")
    second_batch = text_of([
      "withdraw A1 because broke outside the gauge",
      "record A1 520 21.3",
      "correct A1 519 21",
      "correct A1 521.5 21.3",
      "correct A1 520 21.3 because area measured again",
      "correct A1 520 21.3 because B2 was meant",
      "withdraw A1 because broke outside the gauge",
      "withdraw B2 because broke outside the gauge",
      "withdraw B2 because slipped in the grips",
      "correct A1 520 21.3 because checked at 23 °C",
      "correct C3 505 20",
      "record D4 500 20",
    ])
    expect run_command("lab --table-size 1 batch", input: second_batch) == partly_refused([
      "withdrawn A1",
      "refused line 2: A1 was withdrawn (use correct with a reason to bring it back)",
      "refused line 3: A1 was withdrawn (use correct with a reason to bring it back)",
      "refused line 4: {already_had("A1", 2)}",
      "refused line 5: {already_had("A1", 3)}",
      "corrected A1",
      "refused line 7: {already_had("A1", 4)}",
      "withdrawn B2",
      "withdrawn B2",
      "corrected A1",
      "corrected C3",
      "recorded D4",
    ])

    expect run_command("lab history A1") == printed(text_of([
      "1\trecorded\t512.5\t21.3\t",
      "2\tcorrected\t521.5\t21.3\t",
      "3\tcorrected\t520\t21.3\tarea measured again",
      "4\twithdrawn\t\t\tbroke outside the gauge",
      "5\tcorrected\t520\t21.3\tB2 was meant",
      "6\tcorrected\t520\t21.3\tchecked at 23 °C",
    ]))
    expect run_command("lab get B2") == complained(1, "B2 was withdrawn: slipped in the grips")
    expect run_command("lab history B2") == printed(text_of([
      "1\trecorded\t498\t19\t",
      "2\twithdrawn\t\t\tbroke outside the gauge",
      "3\twithdrawn\t\t\tslipped in the grips",
    ]))
    expect run_command("lab withdraw C3").exit_code == 2
    expect run_command("lab list") == printed("A1\t520\t21.3\nC3\t505\t20\nD4\t500\t20\n")
  })
}

test "an old batch that's sent again doesn't undo a later correction" with scenarios {
  input = "record A1 500 20\ncorrect A1 501 21\n"
  with_machine(() => {
    expect run_command("lab batch", input: input) == printed("recorded A1\ncorrected A1\n")
    succeed(["correct A1 502 22"])
    expect run_command("lab batch", input: input) == partly_refused([
      "refused line 1: A1 already has a different result (use correct to change it)",
      "refused line 2: {already_had("A1", 2)}",
    ])
    expect run_command("lab correct A1 501.0 21") == complained(1, already_had("A1", 2))
    expect run_command("lab history A1") == printed(text_of([
      "1\trecorded\t500\t20\t",
      "2\tcorrected\t501\t21\t",
      "3\tcorrected\t502\t22\t",
    ]))
  })
}

test "a reason is kept with single spaces, and a new one makes an old change again" with scenarios {
  with_machine(() => {
    succeed(["record A1 500 20", "correct A1 501 21 because ' read\tat' '' -5 °C -ish"])
    succeed(["correct A1 501 21"])
    expect run_command("lab batch", input: "correct A1 501 21 because read  at -5\t°C -ish \r\n")
      == partly_refused(["refused line 1: {already_had("A1", 2)}"])
    succeed(["correct A1 501 21 because because"])
    expect run_command("lab history A1") == printed(text_of([
      "1\trecorded\t500\t20\t",
      "2\tcorrected\t501\t21\tread at -5 °C -ish",
      "3\tcorrected\t501\t21\t",
      "4\tcorrected\t501\t21\tbecause",
    ]))
  })
}
