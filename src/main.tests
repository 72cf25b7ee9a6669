// These tests run the real main on a simulated machine.
import server/scenarios {
  check_all_or_nothing, check_concurrent, main_host, run_command, write_file,
}
import ./samples { copy_with_links }
import ./scenes/helpers { already_had, complained, printed, succeed, text_of, with_machine }

test "results are recorded, corrected, looked up and listed" with scenarios {
  with_machine(() => {
    expect run_command("lab record B2 498.250 19") == printed("recorded B2\n")
    expect run_command("lab record A1 512.5 21.3") == printed("recorded A1\n")
    expect run_command("lab correct B2 489.25 19") == printed("corrected B2\n")
    expect run_command("lab get B2") == printed("B2\t489.25\t19\n")
    expect run_command("lab list") == printed("A1\t512.5\t21.3\nB2\t489.25\t19\n")
  })
}

test "a refused write changes nothing" with scenarios {
  with_machine(() => {
    succeed(["record A1 500 20", "record A1 500 20"])
    expect run_command("lab record A1 501 20")
      == complained(1, "A1 already has a different result (use correct to change it)")
    expect run_command("lab correct A2 501 20")
      == complained(1, "A2 has no result to correct (use record to add one)")
    expect run_command("lab get A2") == complained(1, "A2 has no result")
    expect run_command("lab list") == printed("A1\t500\t20\n")
  })
}

test "a bad number is refused, and never rounded" with scenarios {
  with_machine(() => {
    succeed(["record A1 500 20"])
    number = each("-1", "1.0005", "strong", "1e30")
    expect run_command("lab correct A1 {number} 20").exit_code == 2
    expect run_command("lab correct A1 500 {number}").exit_code == 2
    expect run_command("lab list") == printed("A1\t500\t20\n")
  })
}

test "a correction, a withdrawal, a rename or a read doesn't create a store" with scenarios {
  with_machine(() => {
    if each(false, true) {
      write_file("lab/readme.txt", "The folder is there, with no store in it.")
    }

    for command in [
      "correct A1 500 20",
      "withdraw A1 because bent",
      "rename Al A1 because mistyped",
      "get A1",
      "history A1",
      "list",
    ] {
      expect run_command("lab {command}") == complained(3, "there's no store in lab")
    }
  })
}

table Concurrent | arguments: Str {
  record         | "lab record B2 400 10"
  rival_record   | "lab record B2 401 11"
  correct        | "lab correct A1 503 23"
  withdraw       | "lab withdraw A1 because bent"
  rename         | "lab --table-size 1 rename A1 B2 because mistyped"
  merge          | "lab --table-size 1 correct A1 502 22"
  get            | "lab get C3"
  history        | "lab history A1"
  list           | "lab list"
}

test "two commands at once act as if one ran after the other" with scenarios {
  set_time_limit(120s)
  first = each(Concurrent.all)
  second = each(Concurrent.all)
  with_machine(() => {
    succeed(["record A1 500 20", "record C3 300 5", "correct A1 501 21", "record D4 200 2"])
    check_concurrent(first.arguments, second.arguments, reads: ["lab list", "lab history A1"])
  })
}

test "two commands that both create the store don't lose each other's result" with scenarios {
  with_machine(() => {
    check_concurrent("lab record A1 500 20", "lab --table-size 1 record B2 400 10", reads: [
      "lab list",
    ])
  })
}

test "a long listing has every result, from the table and from runs of many blocks" with scenarios {
  table_size = each(150, 10_000)
  names = List.filled_by(1000, number => "S{number.zero_pad(3)}")
  with_machine(() => {
    input = text_of(names.reversed().map(name => "record {name} 500 20"))
    expect run_command("lab --table-size {table_size} batch", input: input)
      == printed(text_of(names.reversed().map(name => "recorded {name}")))
    expect run_command("lab list") == printed(text_of(names.map(name => "{name}\t500\t20")))
  })
}

test "a command with a malformed reason changes nothing" with scenarios {
  ending = each(
    "because",
    "because ' '",
    "slipped",
    "'because it slipped'",
    "because a\u{7}b",
    "because a\u{a0}b",
    "because \u{200b} \u{ad}",
  )
  with_machine(() => {
    succeed(["record A1 500 20"])
    expect run_command("lab correct A1 501 21 {ending}").exit_code == 2
    expect run_command("lab withdraw A1 {ending}").exit_code == 2
    expect run_command("lab rename A1 B2 {ending}").exit_code == 2
    expect run_command("lab record A1 500 20 because new").exit_code == 2
    expect run_command("lab history A1") == printed("1\trecorded\t500\t20\t\n")
  })
}

test "every argument after because belongs to the reason" with scenarios {
  with_machine(() => {
    succeed(["record A 1 1"])
    input = "correct A 2 2 because slipped -- see photo\ncorrect A 3 3\n"
    expect run_command("lab batch", input: input) == printed("corrected A\ncorrected A\n")
    expect run_command("lab correct A 2 2 because slipped -- see photo")
      == complained(1, already_had("A", 2))
    expect run_command("lab list") == printed("A\t3\t3\n")

    expect run_command("lab withdraw A because see -h") == printed("withdrawn A\n")
    expect run_command("lab --table-size 1 correct A 4 4 because x --table-size=3 y --table-size")
      == printed("corrected A\n")
    expect run_command("lab rename A because because --help") == printed("renamed A to because\n")
    expect run_command("lab history A") == printed(text_of([
      "1\trecorded\t1\t1\t",
      "2\tcorrected\t2\t2\tslipped -- see photo",
      "3\tcorrected\t3\t3\t",
      "4\twithdrawn\t\t\tsee -h",
      "5\tcorrected\t4\t4\tx --table-size=3 y --table-size",
      "6\twithdrawn\t\t\trenamed to because: --help",
    ]))
    expect run_command("lab history because --table-size 5")
      == printed("1\trecorded\t4\t4\trenamed from A: --help\n")
  })
}

table ReasonWord | text: Str {
  plain          | "bent"
  number         | "3"
  because        | "because"
  command        | "withdraw"
  dashes         | "--"
  short_help     | "-h"
  long_help      | "--help"
  option         | "--table-size"
  joined_option  | "--table-size=3"
  unknown_option | "-x"
}

// What may come between a command's operands, before its reason.
table Aside     | text: Str {
  option        | "--table-size 1"
  joined_option | "--table-size=1"
  dashes        | "--"
}

table Explained | operands: List<Text> {
  correct       | ["correct", "because", "2", "2"]
  withdraw      | ["withdraw", "because"]
  rename        | ["rename", "because", "withdraw"]
}

// The command's store and its specimen are both named because.
test "a command stores the same reason as a batch line, whatever its words" (
  explained: Explained,
  aside: (Aside, u8)?,
  first_word: ReasonWord,
  other_words: List<ReasonWord>,
) with scenarios {
  reason = ([first_word] + other_words).map(word => word.text).join(" ")
  var operands: List<Text> = ["because"]
  operands.extend(explained.operands)
  if aside is some((kind, place)) {
    earliest = if kind is :dashes { 2 } else { 0 }  // No command is looked for after --.
    operands.insert(earliest + place % (operands.size + 1 - earliest), kind.text)
  }

  with_machine(() => {
    for store in ["lab", "because"] {
      expect run_command("{store} record because 1 1").exit_code == 0
    }

    answer = run_command("lab batch", input: "{explained.operands.join(" ")} because {reason}\n")
    expect answer.exit_code == 0
    expect run_command("{operands.join(" ")} because {reason}") == answer

    revisions = run_command("because history because")
    expect revisions.stdout.ends_with("{reason}\n")
    expect revisions == run_command("lab history because")
  })
}

test "options still work before a reason, and after a because that begins none" with scenarios {
  with_machine(() => {
    succeed(["record A 1 1"])
    for command in [
      "withdraw A -h because bent",
      "withdraw because -h",
      "withdraw A bent because -h",
      "rename A because -h",
      "correct A 2 2 -h",
      "record B 1 1 because -h",
    ] {
      outcome = run_command("lab {command}")
      expect outcome.exit_code == 0 and outcome.stdout.starts_with("usage: ")
    }

    expect run_command("lab correct A -2 2 because -h").exit_code == 2
    expect run_command("lab withdraw A --table-size 0 because bent").exit_code == 2
    expect run_command("lab history A") == printed("1\trecorded\t1\t1\t\n")

    succeed(["rename A -- -h because mistyped"])
    expect run_command("lab list") == printed("-h\t1\t1\n")
  })
}

fn link_copy() {
  main_host().run_function(() => copy_with_links("lab", "copy"))
}

test "a write to a store doesn't change one that shares its files by hard links" with scenarios {
  (written, other) = each(("copy", "lab"), ("lab", "copy"))
  with_machine(() => {
    succeed(["record A 1 1"])
    link_copy()
    expect run_command("{written} correct A 2 2") == printed("corrected A\n")
    expect run_command("{other} get A") == printed("A\t1\t1\n")
    expect run_command("{written} get A") == printed("A\t2\t2\n")
  })
}

const reads_of_both: List<Text> = ["lab list", "lab history A1", "copy list", "copy history A1"]

test "a store and its hard-linked copy can be written at once" with scenarios {
  second = each("copy correct A1 3 3", "copy --table-size 1 correct A1 3 3", "copy history A1")
  with_machine(() => {
    succeed(["record A1 1 1", "record B2 1 1", "record C3 1 1"])
    link_copy()
    check_concurrent("lab correct A1 2 2", second, reads: reads_of_both)
  })
}

test "whatever fails in the first write to a hard-linked copy, both stores are kept"
    with scenarios {
  with_machine(() => {
    succeed(["record A1 1 1", "record B2 1 1", "record C3 1 1"])
    link_copy()
    check_all_or_nothing("copy correct A1 2 2", reads: reads_of_both)
  })
}
