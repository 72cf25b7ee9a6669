import ./samples { Name, entry_of }

fn entries_of(names: [Name], strength: Int) -> List<Entry> {
  Name.all.filter(name => names.has(name)).map(name => entry_of(name.name, strength))
}

test "a search finds just what's there" (names: List<Name>, sought: Name) {
  expected = if names.has(sought) { some(entry_of(sought.name, 1).measurement) } else { none }
  expect find(entries_of(names, 1), sought.name) == expected
}

test "a merge has each specimen once, with its newer entry" (newer: List<Name>, older: List<Name>) {
  expected = Name.all
    .filter(name => newer.has(name) or older.has(name))
    .map(name => entry_of(name.name, if newer.has(name) { 2 } else { 1 }))
  expect merge(entries_of(newer, 2), entries_of(older, 1)) == expected
}
