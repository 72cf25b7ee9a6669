// Stores that share their files, as after `cp -al`.
import server/scenarios { check_all_or_nothing, check_concurrent, main_host, run_command }
import ../samples { copy_with_links }
import ./helpers { printed, succeed, with_machine }

const reads_of_both: List<Text> = ["lab list", "lab history A1", "copy list", "copy history A1"]

fn link_copy() {
  main_host().run_function(() => copy_with_links("lab", "copy"))
}

test "a write to a store doesn't change one that shares its files by hard links" with scenarios {
  (written, other) = each(("copy", "lab"), ("lab", "copy"))
  with_machine(() => {
    succeed(["record A 1 1"])
    link_copy()
    expect run_command("{written} correct A 2 2") == printed("corrected A\n")
    expect run_command("{other} get A") == printed("A\t1\t1\n")
    expect run_command("{written} get A") == printed("A\t2\t2\n")
  })
}

test "a store and its hard-linked copy can be written at once" with scenarios {
  second = each("copy correct A1 3 3", "copy --table-size 1 correct A1 3 3", "copy history A1")
  with_machine(() => {
    succeed(["record A1 1 1", "record B2 1 1", "record C3 1 1"])
    link_copy()
    check_concurrent("lab correct A1 2 2", second, reads: reads_of_both)
  })
}

test "whatever fails in the first write to a hard-linked copy, both stores are kept"
    with scenarios {
  with_machine(() => {
    succeed(["record A1 1 1", "record B2 1 1", "record C3 1 1"])
    link_copy()
    check_all_or_nothing("copy correct A1 2 2", reads: reads_of_both)
  })
}
