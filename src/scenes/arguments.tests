// How a command's numbers, reason and options are read.
import server/scenarios { run_command }
import ./helpers { already_had, complained, printed, succeed, text_of, with_machine }

test "a bad number is refused, and never rounded" with scenarios {
  with_machine(() => {
    succeed(["record A1 500 20"])
    number = each("-1", "1.0005", "strong", "1e30")
    expect run_command("lab correct A1 {number} 20").exit_code == 2
    expect run_command("lab correct A1 500 {number}").exit_code == 2
    expect run_command("lab list") == printed("A1\t500\t20\n")
  })
}

test "a command with a malformed reason changes nothing" with scenarios {
  ending = each(
    "because",
    "because ' '",
    "slipped",
    "'because it slipped'",
    "because a\u{7}b",
    "because a\u{a0}b",
    "because \u{200b} \u{ad}",
  )
  with_machine(() => {
    succeed(["record A1 500 20"])
    expect run_command("lab correct A1 501 21 {ending}").exit_code == 2
    expect run_command("lab withdraw A1 {ending}").exit_code == 2
    expect run_command("lab rename A1 B2 {ending}").exit_code == 2
    expect run_command("lab record A1 500 20 because new").exit_code == 2
    expect run_command("lab history A1") == printed("1\trecorded\t500\t20\t\n")
  })
}

test "every argument after because belongs to the reason" with scenarios {
  with_machine(() => {
    succeed(["record A 1 1"])
    input = "correct A 2 2 because slipped -- see photo\ncorrect A 3 3\n"
    expect run_command("lab batch", input: input) == printed("corrected A\ncorrected A\n")
    expect run_command("lab correct A 2 2 because slipped -- see photo")
      == complained(1, already_had("A", 2))
    expect run_command("lab list") == printed("A\t3\t3\n")

    expect run_command("lab withdraw A because see -h") == printed("withdrawn A\n")
    expect run_command("lab --table-size 1 correct A 4 4 because x --table-size=3 y --table-size")
      == printed("corrected A\n")
    expect run_command("lab rename A because because --help") == printed("renamed A to because\n")
    expect run_command("lab history A") == printed(text_of([
      "1\trecorded\t1\t1\t",
      "2\tcorrected\t2\t2\tslipped -- see photo",
      "3\tcorrected\t3\t3\t",
      "4\twithdrawn\t\t\tsee -h",
      "5\tcorrected\t4\t4\tx --table-size=3 y --table-size",
      "6\twithdrawn\t\t\trenamed to because: --help",
    ]))
    expect run_command("lab history because --table-size 5")
      == printed("1\trecorded\t4\t4\trenamed from A: --help\n")
  })
}

test "options still work before a reason, and after a because that begins none" with scenarios {
  with_machine(() => {
    succeed(["record A 1 1"])
    for command in [
      "withdraw A -h because bent",
      "withdraw because -h",
      "withdraw A bent because -h",
      "rename A because -h",
      "correct A 2 2 -h",
      "record B 1 1 because -h",
    ] {
      outcome = run_command("lab {command}")
      expect outcome.exit_code == 0 and outcome.stdout.starts_with("usage: ")
    }

    expect run_command("lab correct A -2 2 because -h").exit_code == 2
    expect run_command("lab withdraw A --table-size 0 because bent").exit_code == 2
    expect run_command("lab history A") == printed("1\trecorded\t1\t1\t\n")

    succeed(["rename A -- -h because mistyped"])
    expect run_command("lab list") == printed("-h\t1\t1\n")
  })
}

// This fails if an option is added to command_line.stet's Options, and not to its Place.
test "each option that the help lists can come before the store" with scenarios {
  with_machine(() => {
    succeed(["record A 1 1"])
    help = run_command("--help").stdout
    usages = help.lines().filter_map(line => (try line.strip_prefix("  --")).cut_text("  ").0)
    expect usages.has("table-size N")
    for usage in usages {
      (name, placeholder) = usage.cut(' ')
      value = if placeholder is none { "" } else { "1" }
      expect run_command("--{name} {value} lab get A") == printed("A\t1\t1\n")
    }
  })
}

test "only an option's last value is judged, even if the store comes between" with scenarios {
  with_machine(() => {
    expect run_command("--table-size {each("0", "x")} lab --table-size 2 record A 1 1")
      == printed("recorded A\n")
    expect run_command("--table-size 2 lab --table-size 0 list").exit_code == 2
  })
}

table ReasonWord | text: Str {
  plain          | "bent"
  number         | "3"
  because        | "because"
  command        | "withdraw"
  dashes         | "--"
  short_help     | "-h"
  long_help      | "--help"
  option         | "--table-size"
  joined_option  | "--table-size=3"
  unknown_option | "-x"
}

// What may come between a command's operands, before its reason.
table Aside     | text: Str {
  option        | "--table-size 1"
  joined_option | "--table-size=1"
  dashes        | "--"
}

table Explained | operands: List<Text> {
  correct       | ["correct", "because", "2", "2"]
  withdraw      | ["withdraw", "because"]
  rename        | ["rename", "because", "withdraw"]
}

// The command's store and its specimen are both named because.
test "a command stores the same reason as a batch line, whatever its words" (
  explained: Explained,
  aside: (Aside, u8)?,
  first_word: ReasonWord,
  other_words: List<ReasonWord>,
) with scenarios {
  reason = ([first_word] + other_words).map(word => word.text).join(" ")
  var operands: List<Text> = ["because"]
  operands.extend(explained.operands)
  if aside is some((kind, place)) {
    earliest = if kind is :dashes { 2 } else { 0 }  // No command is looked for after --.
    operands.insert(earliest + place % (operands.size + 1 - earliest), kind.text)
  }

  with_machine(() => {
    for store in ["lab", "because"] {
      expect run_command("{store} record because 1 1").exit_code == 0
    }

    answer = run_command("lab batch", input: "{explained.operands.join(" ")} because {reason}\n")
    expect answer.exit_code == 0
    expect run_command("{operands.join(" ")} because {reason}") == answer

    revisions = run_command("because history because")
    expect revisions.stdout.ends_with("{reason}\n")
    expect revisions == run_command("lab history because")
  })
}
