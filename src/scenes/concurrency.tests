// Commands that use one store at the same time.
import server/scenarios { check_concurrent }
import ./helpers { succeed, with_machine }

table Concurrent | arguments: Str {
  record         | "lab record B2 400 10"
  rival_record   | "lab record B2 401 11"
  correct        | "lab correct A1 503 23"
  withdraw       | "lab withdraw A1 because bent"
  rename         | "lab --table-size 1 rename A1 B2 because mistyped"
  merge          | "lab --table-size 1 correct A1 502 22"
  get            | "lab get C3"
  history        | "lab history A1"
  list           | "lab list"
}

test "two commands at once act as if one ran after the other" with scenarios {
  set_time_limit(120s)
  first = each(Concurrent.all)
  second = each(Concurrent.all)
  with_machine(() => {
    succeed(["record A1 500 20", "record C3 300 5", "correct A1 501 21", "record D4 200 2"])
    check_concurrent(first.arguments, second.arguments, reads: ["lab list", "lab history A1"])
  })
}

test "two commands that both create the store don't lose each other's result" with scenarios {
  with_machine(() => {
    check_concurrent("lab record A1 500 20", "lab --table-size 1 record B2 400 10", reads: [
      "lab list",
    ])
  })
}
