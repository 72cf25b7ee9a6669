// Kills, power cuts and a failing disk.
import server/scenarios {
  becomes_true, check_all_or_nothing, power_loss, run_command, start_command, write_file,
}
import ./helpers { listing_and_histories, log_in, printed, succeed, text_of, with_machine }

test "whatever fails, a write is made whole or not at all" with scenarios {
  command = each("lab record B2 400 10", "lab correct A1 501 21", "lab withdraw A1 because bent")
  with_machine(() => {
    succeed(["record A1 500 20"])
    check_all_or_nothing(command, reads: ["lab list", "lab history A1"])
  })
}

test "whatever fails during the first flush, no result is lost or doubled" with scenarios {
  with_machine(() => {
    succeed(["record A1 500 20", "record B2 400 10"])
    check_all_or_nothing("lab --table-size 2 correct B2 401 11", reads: listing_and_histories)
  })
}

test "whatever fails during a flush that merges, no result is lost or doubled" with scenarios {
  with_machine(() => {
    succeed(["record A1 500 20", "record B2 400 10", "correct A1 501 21", "record C3 300 5"])
    check_all_or_nothing("lab --table-size 2 correct B2 401 11", reads: listing_and_histories)
  })
}

test "whatever fails during a flush that merges, a withdrawn result stays out" with scenarios {
  with_machine(() => {
    succeed(["record A1 500 20", "record B2 400 10", "withdraw A1 because bent", "record C3 300 5"])
    check_all_or_nothing(
      "lab --table-size 2 withdraw B2 because bent",
      reads: listing_and_histories,
    )
  })
}

test "whatever fails during recovery, no result is lost or doubled" with scenarios {
  with_machine(() => {
    succeed(["record A1 500 20", "record B2 400 10", "correct A1 501 21"])
    log = log_in("lab")
    write_file("lab/results.log", concat([log, "a torn append"]))
    write_file("lab/00000002.run", "specimen run 1\nhalf of a run")
    expect run_command("lab list") == printed("A1\t501\t21\nB2\t400\t10\n")
    check_all_or_nothing("lab correct B2 401 11", reads: listing_and_histories)
  })
}

// With these sizes, the table is full or has room for just one of the rename's revisions.
test "whatever fails, a rename leaves its result under just one name" with scenarios {
  set_time_limit(120s)
  table_size = each(1, 2, 3)
  with_machine(() => {
    succeed(["record A1 500 20", "record C3 300 5", "correct A1 501 21", "record D4 200 2"])
    check_all_or_nothing(
      "lab --table-size {table_size} rename A1 B2 because mistyped",
      reads: listing_and_histories,
    )
  })
}

// Each line of a batch, with the listing once it has been made.
const lines_and_listings: List<(Text, Text)> = [
  ("record B2 400 10", "B2\t400\t10\n"),
  ("record A1 500 20", "A1\t500\t20\nB2\t400\t10\n"),
  ("correct B2 401 11", "A1\t500\t20\nB2\t401\t11\n"),
  ("correct A1 501 21", "A1\t501\t21\nB2\t401\t11\n"),
  ("correct B2 402 12", "A1\t501\t21\nB2\t402\t12\n"),
]

test "whatever fails in a new store, all that was acknowledged is kept" with scenarios {
  with_machine(() => {
    acknowledged = simulate(() => {
      process = start_command("lab --table-size 2 batch")
      for sent, (line, _) in lines_and_listings {
        process.type_text("{line}\n")
        _ = becomes_true(1m, () => {
          process.stdout().count("\n") > sent or process.exit_code() is not none
        })
      }

      process.close_input()
      _ = process.wait_for_exit(1m)
      process.stdout().count("\n")
    })

    // The next writer recovers, and what it acknowledges lasts too.
    succeed(["record Z9 1 1"])
    power_loss()

    // Only the one write that was under way may have gone either way.
    listings = ["Z9\t1\t1\n"] + lines_and_listings.map(((_, listing)) => "{listing}Z9\t1\t1\n")
    expect listings[acknowledged..].first_items(2).has(run_command("lab list").stdout)
  })
}

test "whatever fails, lines that arrive together are only acknowledged once they're kept"
    with scenarios {
  with_machine(() => {
    succeed(["record Z9 1 1"])
    answers = simulate(() => {
      process = start_command("lab --table-size 2 batch")
      process.type_text(text_of(lines_and_listings.map(((line, _)) => "{line}\nrecord Z9 2 2")))
      process.close_input()
      _ = process.wait_for_exit(10m)
      process.stdout()
    })

    power_loss()
    acknowledged = answers.lines().count(answer => not answer.starts_with("refused"))
    listings = ["Z9\t1\t1\n"] + lines_and_listings.map(((_, listing)) => "{listing}Z9\t1\t1\n")
    expect listings[acknowledged..].has(run_command("lab list").stdout)
  })
}
