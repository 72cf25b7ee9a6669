// These tests run the real main on a simulated machine.
import server/scenarios { CommandResult, check_all_or_nothing, check_concurrent, run_command }

fn with_machine(scene: fn()) { scenarios.run(main, autostart: false, scene) }

fn succeed(commands: [Str]) {
  for command in commands { expect run_command("lab {command}").exit_code == 0 }
}

fn printed(stdout: Str) -> CommandResult { CommandResult { stdout } }

fn complained(exit_code: Int, message: Str) -> CommandResult {
  CommandResult { exit_code, stderr: "specimens: {message}\n" }
}

test "results are recorded, corrected, looked up and listed" with scenarios {
  with_machine(() => {
    expect run_command("lab record B2 498.250 19") == printed("recorded B2\n")
    expect run_command("lab record A1 512.5 21.3") == printed("recorded A1\n")
    expect run_command("lab correct B2 489.25 19") == printed("corrected B2\n")
    expect run_command("lab get B2") == printed("B2\t489.25\t19\n")
    expect run_command("lab list") == printed("A1\t512.5\t21.3\nB2\t489.25\t19\n")
  })
}

test "a refused write changes nothing" with scenarios {
  with_machine(() => {
    succeed(["record A1 500 20", "record A1 500 20"])
    expect run_command("lab record A1 501 20")
      == complained(1, "A1 already has a different result (use correct to change it)")
    expect run_command("lab correct A2 501 20")
      == complained(1, "A2 has no result to correct (use record to add one)")
    expect run_command("lab get A2") == complained(1, "A2 has no result")
    expect run_command("lab list") == printed("A1\t500\t20\n")
  })
}

test "a bad number is refused, and never rounded" with scenarios {
  with_machine(() => {
    succeed(["record A1 500 20"])
    number = each("-1", "1.0005", "strong", "1e30")
    expect run_command("lab correct A1 {number} 20").exit_code == 2
    expect run_command("lab correct A1 500 {number}").exit_code == 2
    expect run_command("lab list") == printed("A1\t500\t20\n")
  })
}

test "only a record creates a store" with scenarios {
  with_machine(() => {
    for command in ["correct A1 500 20", "get A1", "list"] {
      expect run_command("lab {command}") == complained(3, "there's no store in lab")
    }
  })
}

test "whatever fails, a write is made whole or not at all" with scenarios {
  command = each("lab record B2 400 10", "lab correct A1 501 21")
  with_machine(() => {
    succeed(["record A1 500 20"])
    check_all_or_nothing(command, reads: ["lab list"])
  })
}

table Concurrent | arguments: Str {
  record         | "lab record B2 400 10"
  rival_record   | "lab record B2 401 11"
  correct        | "lab correct A1 501 21"
  list           | "lab list"
}

test "two commands at once act as if one ran after the other" with scenarios {
  first = each(Concurrent.all)
  second = each(Concurrent.all)
  with_machine(() => {
    succeed(["record A1 500 20"])
    check_concurrent(first.arguments, second.arguments, reads: ["lab list"])
  })
}
