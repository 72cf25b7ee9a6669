import ./samples { Name, correction, measured }

fn entries_of(names: [Name], revision: Revision) -> List<Entry> {
  Name.all
    .filter(name => names.has(name))
    .map(name => Entry { specimen: name.name, revisions: [revision] })
}

test "a search finds just what's there" (names: List<Name>, sought: Name) {
  expected: Revisions? = if names.has(sought) { some([correction(1)]) } else { none }
  expect find(entries_of(names, correction(1)), sought.name) == expected
}

test "a merge has each specimen once, with its revisions in order" (
  newer: List<Name>,
  older: List<Name>,
) {
  expected = Name.all.filter_map(name => {
    var revisions = List<Revision>()
    if older.has(name) { revisions.push(correction(1)) }
    if newer.has(name) { revisions.push(correction(2)) }
    Entry { specimen: name.name, revisions: try Revisions.of(revisions) }
  })

  expect merge(entries_of(newer, correction(2)), entries_of(older, correction(1))) == expected
}

fn earlier(strength: Int) -> Revision { :earlier(measured(strength)) }

test "a merge keeps only the newer of an earlier build's results" (
  newer: List<Name>,
  older: List<Name>,
) {
  expected = Name.all
    .filter(name => newer.has(name) or older.has(name))
    .flat_map(name => entries_of([name], earlier(if newer.has(name) { 2 } else { 1 })))
  expect merge(entries_of(newer, earlier(2)), entries_of(older, earlier(1))) == expected
}
