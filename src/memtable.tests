import ./samples { Name, correction, measured }

test "the table has each specimen's revisions, in order" (writes: List<(Name, u8)>) {
  var memtable = Memtable.new()
  for (name, strength) in writes {
    memtable.put(Entry { specimen: name.name, revisions: [correction(strength)] })
  }

  var expected = List<Entry>()
  for name in Name.all {
    revisions = writes.filter(write => write.0 == name).map(write => correction(write.1))
    expect memtable.get(name.name) == revisions
    if revisions.size > 0 { expected.push(Entry { specimen: name.name, revisions }) }
  }

  expect memtable.sorted_entries() == expected
  expect memtable.revision_count() == writes.size
}

test "of an earlier build's results, the table keeps only the last" {
  var memtable = Memtable.new()
  for revision in [Revision.earlier(measured(1)), :earlier(measured(2)), correction(3)] {
    memtable.put(Entry { specimen: "a", revisions: [revision] })
  }

  expect memtable.get("a") == [:earlier(measured(2)), correction(3)]
}
