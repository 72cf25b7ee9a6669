import ./samples { Name, entry_of }

test "the table has each specimen's last entry, in order" (writes: List<(Name, u8)>) {
  var memtable = Memtable.new()
  for (name, strength) in writes { memtable.put(entry_of(name.name, strength)) }

  var expected = List<Entry>()
  for name in Name.all {
    last = writes.last_where(write => write.0 == name).map(write => entry_of(name.name, write.1))
    expect memtable.get(name.name) == last?.measurement
    if last is some(entry) { expected.push(entry) }
  }

  expect memtable.sorted_entries() == expected
}
