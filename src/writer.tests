import file_details
import system { FakeDisk }
import ./damage { Damage }
import ./rename { Rename }
import ./samples { Name, copy_with_links, correction, entry_of, measured, table_of, write_over }
import ./update { Update }

with Fs, Disk, FileInfo, FileControl = FakeDisk.new()

type Strength = Int where 1 <= it <= 3
type SmallTable = Int where 1 <= it <= 4

// These are in the order of a listing, each with its first invisible character.
table Label | text: Str         | invisible: Char? {
  a         | "a"               | none
  ab        | "ab"              | none
  spaced_a  | "a\u{200b}"       | '\u{200b}'
  b         | "b"               | none
  c         | "c"               | none
  d         | "d"               | none
  e         | "e"               | none
  marked_a  | "\u{feff}a\u{ad}" | '\u{feff}'
}

type Action = record | correct(Why?) | withdraw(Why) | rename(to: Label, Why)
type Why = bent | slipped
data Change { action: Action, label: Label, strength: Strength }
type Step = apply(List<Change>) | reopen(SmallTable) | cut_power(seed: u8)

fn Change.write(self) -> Write {
  Write(@label.text, match @action {
    :record => :recorded(measured(@strength))
    :correct(why) => :corrected(measured(@strength), copy why?.name)
    :withdraw(why) => :withdrawn(why.name)
    :rename(to, why) => return :rename(Rename(@label.text, to.text, why.name))
  })
}

fn entries_in(reader: Store) -> List<Entry> {
  var entries = List<Entry>()
  reader.scan(piece => entries.extend(piece))
  entries
}

fn listing(folder: Path = "lab") -> List<Entry> { entries_in(Store.open(folder)) }

// The model is one Map, with no log and no runs.
type Model = Map<Label, List<Revision>>

fn rename_in_model(edit model: Model, label: Label, to: Label, why: Why) -> Refusal? {
  source = copy model.get(label) else []
  target = copy model.get(to) else []
  departure = Revision.withdrawn("renamed to {to.text}: {why.name}")
  reason = "renamed from {label.text}: {why.name}"

  // No generated reason looks like a rename's, so only this rename can have left these.
  if source.last() == departure and target.last()?.line(1).ends_with("\t{reason}\n") == true {
    return none
  }

  values = source.last()?.measurement() else return :nothing_to_rename
  if target.last()?.measurement() is not none { return :name_taken }
  if source.find(departure) is some(i) { return :repeats(i + 1) }
  if target.is_empty() and to.invisible is some(c) { return :invisible(c) }

  model[label] = source + [departure]
  model[to] = if target.is_empty() {
    [:recorded_by_rename(values, reason)]
  } else {
    target + [:corrected(values, reason)]
  }

  none
}

fn change_model(edit model: Model, change: Change) -> Refusal? {
  if change.action is :rename(to, why) { return rename_in_model(edit model, change.label, to, why) }
  :update(Update { revision, .. }) = change.write() else panic("it isn't a rename")
  edit history = model.get(change.label) else {
    if change.action is :correct(_) { return :not_recorded }
    if change.action is :withdraw(_) { return :nothing_to_withdraw }
    if change.label.invisible is some(c) { return :invisible(c) }
    model[change.label] = [revision]
    return none
  }

  newest = history[history.size - 1]
  if change.action is :record {
    if newest is :withdrawn(_) { return :withdrawn }
    return if newest.measurement() == measured(change.strength) { none } else { :already_recorded }
  }

  for number in 1..history.size {
    if history[number - 1] == revision { return :repeats(number) }
  }

  if newest is :withdrawn(_) and change.action is :correct(none) { return :withdrawn }
  if newest != revision { history.push(revision) }
  none
}

fn expect_store_matches(folder: Path, model: Model) {
  expect listing(folder) == Label.all.filter_map(label => Entry {
    specimen: label.text,
    revisions: try model.get(label),
  })

  reader = Store.open(folder)
  for label in Label.all {
    history = copy model.get(label) else []
    expect reader.history(label.text) == history
    expect reader.get(label.text) == history.last()
  }
}

test "the store agrees with a plain map" (
  inherited: Label?,
  first_size: SmallTable,
  steps: List<Step>,
) {
  var model = Model(), table_size = first_size, writer: Writer? = none

  // An earlier build may have stored a name that would be refused today.
  if inherited is some(label) {
    io.make_folders("lab")
    entry = Entry { specimen: label.text, revisions: [:earlier(measured(1))] }
    _ = WriteLog.start(io.Folder.open_to_edit("lab"), Base { entries: [entry] })
    model[label] = entry.revisions
  }

  for step in steps {
    match step {
      :apply(changes) => {
        var open = writer.take() else Writer.open("lab", table_size, may_create: true)
        writes = changes.map(change => change.write())
        expect open.apply(writes) == changes.map(change => change_model(edit model, change))
        writer = open
      }
      :reopen(size) => (writer, table_size) = (none, size)
      :cut_power(seed) => {
        writer = none
        Disk.restart(seed)
      }
    }

    if not model.is_empty() { expect_store_matches("lab", model) }
  }
}

// With two specimens, histories get long enough to be spread over several runs.
test "no acknowledged write changes a history when it's sent again, at any later time" (
  table_size: SmallTable,
  changes: List<(Action, Strength, Bool)>,
) {
  var model = Model(), acknowledged = List<Write>()
  for (action, strength, is_back) in changes {
    var writer = Writer.open("lab", table_size, may_create: true)
    change = match action {
      :rename(_, why) if is_back => Change { action: :rename(:a, why), label: :b, strength }
      :rename(_, why) => Change { action: :rename(:b, why), label: :a, strength }
      else => Change { action, label: :a, strength }
    }

    refusal = change_model(edit model, change)
    expect writer.apply([change.write()]) == [refusal]
    if refusal is none { acknowledged.push(change.write()) }

    _ = writer.apply(acknowledged)
    expect_store_matches("lab", model)
  }
}

fn write_of(specimen: Str) -> Write { Write(specimen, :recorded(measured(1))) }

fn record(edit writer: Writer, specimen: Str) {
  expect writer.apply([write_of(specimen)]) == [none]
}

test "the write after the table fills flushes it, even if it holds only one specimen" {
  var writer = Writer.open("lab", 3, may_create: true)
  record(edit writer, "a")
  expect writer.apply([Write("a", correction(2)), Write("a", correction(3))]) == [none, none]
  expect io.list_names("lab") == ["results.log"]

  record(edit writer, "b")
  expect io.list_names("lab") == ["00000001.run", "results.log"]
  expect Store.open("lab").memtable.sorted_entries() == [entry_of("b", 1)]
}

test "a rename's two revisions go into one table, even if it has room for only one" {
  var writer = Writer.open("lab", 2, may_create: true)
  expect writer.apply([write_of("a"), :rename(Rename("a", "b", "mistyped"))]) == [none, none]
  expect Store.open("lab").memtable.revision_count() == 3

  record(edit writer, "c")
  expect Store.open("lab").memtable.sorted_entries() == [entry_of("c", 1)]
}

test "a rename that's refused or in effect changes no file, even if the table is full" {
  var writer = Writer.open("lab", each(1, 100), may_create: true)
  for specimen in ["a", "c"] { record(edit writer, specimen) }
  renames = [("a", "b"), ("a", "d"), ("b", "c"), ("b", "d\u{ad}")].map(
    ((old_name, new_name)) => Write.rename(Rename(old_name, new_name, "mistyped"))
  )
  expect writer.apply(renames[..1]) == [none]

  before = copy Fs.files
  expect writer.apply(renames) == [none, :nothing_to_rename, :name_taken, :invisible('\u{ad}')]
  expect Fs.files == before
}

test "a repeat changes no file, even if the table is full" {
  var writer = Writer.open("lab", each(2, 100), may_create: true)
  writes = [write_of("a"), Write("a", correction(1))]
  expect writer.apply(writes) == [none, none]

  before = copy Fs.files
  expect writer.apply(writes) == [none, none]
  expect Fs.files == before
}

test "a whole run that the log doesn't name is ignored and removed, unlike other files" {
  _ = Writer.open("lab", 3, may_create: true)
  _ = run.write(io.Folder.open_to_edit("lab"), 1, 1, table_of([entry_of("a", 1)]))
  io.save("lab/1.run", "not ours")
  expect listing().is_empty()

  _ = Writer.open("lab", 3, may_create: false)
  expect io.list_names("lab") == ["1.run", "results.log"]
}

test "merging keeps the runs few, and removes those that it replaced" {
  var writer = Writer.open("lab", 2, may_create: true)
  for number in 0..23 { record(edit writer, "S{number}") }
  expect Store.open("lab").runs.map(run => run.info.entry_count) == [2, 4, 16]
  expect io.list_names("lab") == ["00000008.run", "00000010.run", "00000011.run", "results.log"]
}

test "a long history isn't written again by every flush" {
  var writer = Writer.open("lab", 2, may_create: true)
  record(edit writer, "a")
  for strength in 0..22 {
    expect writer.apply([Write("a", correction(strength))]) == [none]
  }

  expect Store.open("lab").runs.map(run => run.info.revision_count()) == [2, 4, 16]
}

test "a reader goes on after its runs have been merged away" {
  var writer = Writer.open("lab", 1, may_create: true)
  for specimen in ["a", "b"] { record(edit writer, specimen) }
  reader = Store.open("lab")
  record(edit writer, "c")
  expect not io.exists("lab/00000001.run")
  expect reader.get("a") == :recorded(measured(1))
}

test "a run's bytes never change" (names: List<Name>) {
  var writer = Writer.open("lab", 1, may_create: true), first_seen = Map<Text, List<u8>>()
  for name in names {
    record(edit writer, name.name)
    for file in io.list_names("lab").filter(file => file.ends_with(".run")) {
      contents = io.read("lab/{file}")
      expect first_seen.get_or_insert(file, contents) == contents
    }
  }
}

// A flush may fail when its new log has a name that isn't on the disk yet. The runs that it merged
// then look like leftovers, but a power cut would bring back the log that names them.
test "a power cut while recovering from a failed flush loses no run" {
  {
    var writer = Writer.open("lab", 1, may_create: true)
    for specimen in ["a", "b"] { record(edit writer, specimen) }
    Fs.syncs_before_failure = each(0..4)
    expect writer.apply([write_of("c")]) fails io.Error { .. }
    Fs.syncs_before_failure = none
  }

  Disk.power_loss_after = each(0..12)
  _ = Writer.open("lab", 1, may_create: false) catch _ {}
  Disk.restart(each(0..10))
  expect listing() == [entry_of("a", 1), entry_of("b", 1)]
}

test "a writer that has failed can't be used, and a reopened one can" {
  table_size = each(1, 100)
  {
    var writer = Writer.open("lab", table_size, may_create: true)
    record(edit writer, "a")
    expect writer.is_usable

    Fs.failing_syncs = 1
    expect writer.apply([write_of("b")]) fails io.Error { .. }
    expect not writer.is_usable
  }

  var reopened = Writer.open("lab", table_size, may_create: false)
  for specimen in ["b", "c"] { record(edit reopened, specimen) }
  Disk.restart(each(0..10))
  expect listing() == [entry_of("a", 1), entry_of("b", 1), entry_of("c", 1)]
}

test "a refused write never reaches the log" {
  var writer = Writer.open("lab", 100, may_create: true)
  record(edit writer, "a")
  rival = Write("a", :recorded(measured(2)))
  stray = Write("b", correction(2))
  before = io.read("lab/results.log")
  expect writer.apply([rival, stray]) == [:already_recorded, :not_recorded]
  expect io.read("lab/results.log") == before

  expect writer.apply([rival, write_of("c"), stray]) == [:already_recorded, none, :not_recorded]
  expect write_log.load(io.Folder.open_to_read("lab"))?.appended
    == [entry_of("a", 1), entry_of("c", 1)]
}

test "what recovery carried over still counts toward filling the table" {
  {
    var writer = Writer.open("lab", 2, may_create: true)
    for specimen in ["a", "b"] { record(edit writer, specimen) }
  }

  io.open_to_write("lab/results.log").add("a torn append")
  for _ in 0..each(0, 1) { _ = Writer.open("lab", 2, may_create: false) }

  var writer = Writer.open("lab", 2, may_create: false)
  record(edit writer, "c")
  expect Store.open("lab").memtable.sorted_entries() == [entry_of("c", 1)]
}

test "a store that's started and flushed while a reader looks for it isn't taken for damage" {
  var writer = Writer.open("lab", 1, may_create: true)
  for specimen in ["a", "b"] { record(edit writer, specimen) }

  // The reader's first look for the log comes before all of that.
  folder = io.Folder.open_to_read("lab")
  Disk.open.answer_next(:failed(:missing))
  contents = store.load_log(folder) else panic("the store has been started")
  expect entries_in(Store.from_log(folder, contents)) == [entry_of("a", 1), entry_of("b", 1)]
}

test "a flush that meets a damaged run fails, and changes no file" {
  {
    var writer = Writer.open("lab", 1, may_create: true)
    for specimen in ["first", "second"] { record(edit writer, specimen) }
  }

  var damaged = io.read("lab/00000001.run")
  at = damaged.find_bytes("first") else panic("the run has the entry")
  damaged[at] ^= 1
  io.save("lab/00000001.run", damaged)

  before = copy Fs.files
  var writer = Writer.open("lab", 1, may_create: false)
  expect writer.apply([write_of("third")]) fails Damage.unreadable(_, _)
  expect Fs.files == before
}

test "a writer whose folder is renamed leaves a new store at the old name alone" {
  var earlier = Writer.open("lab", 1, may_create: true)
  record(edit earlier, "a")
  io.rename("lab", "archive")
  {
    var later = Writer.open("lab", 1, may_create: true)
    record(edit later, "new")
  }

  record(edit earlier, "b")
  expect listing("lab") == [entry_of("new", 1)]
  expect listing("archive") == [entry_of("a", 1), entry_of("b", 1)]
}

// A store that's used beside others, and what it should hold.
type TrackedStore { folder: Path, model: Model = Model(), writer: Writer? = none }

fn TrackedStore.new(folder: Path, table_size: SmallTable) -> TrackedStore {
  TrackedStore { folder, writer: Writer.open(folder, table_size, may_create: true) }
}

// The writer stays open afterward.
fn TrackedStore.write(edit self, change: Change, table_size: SmallTable) {
  var open = @writer.take() else Writer.open(@folder, table_size, may_create: false)
  expect open.apply([change.write()]) == [change_model(edit @model, change)]
  @writer = open
}

fn expect_each_matches(stores: [TrackedStore]) {
  for tracked in stores { expect_store_matches(tracked.folder, tracked.model) }
}

type Which = Int where 0 <= it <= 1
type SwapStep = write(Which, Change) | close(Which) | swap_folders

test "two stores each keep their own results, whenever their folders swap names" (
  table_size: SmallTable,
  steps: List<SwapStep>,
) {
  var stores = [TrackedStore("lab", table_size), TrackedStore("archive", table_size)]
  for step in steps {
    match step {
      :write(which, change) => stores[which].write(change, table_size)
      :close(which) => stores[which].writer = none
      :swap_folders => {
        io.rename("lab", "spare")
        io.rename("archive", "lab")
        io.rename("spare", "archive")
        swap(edit stores[0].folder, edit stores[1].folder)
      }
    }

    expect_each_matches(stores)
  }
}

type CopyStep =
  | write(which: u8, Change)
  | close(which: u8)
  | copy_store(which: u8)
  | cut_power(seed: u8)

// A store may be copied while its writer is open, and a copy may be copied.
test "stores that are copied with hard links each keep their own results" (
  table_size: SmallTable,
  steps: List<CopyStep>,
) {
  var stores: List<TrackedStore> = [TrackedStore("lab", table_size)]
  for step in steps {
    match step {
      :write(which, change) => stores[which % stores.size].write(change, table_size)
      :close(which) => stores[which % stores.size].writer = none
      :copy_store(which) => {
        original = stores[which % stores.size]
        copied = TrackedStore { folder: "./copy{stores.size}", model: original.model }
        copy_with_links(original.folder, copied.folder)
        stores.push(copied)
      }
      :cut_power(seed) => {
        for edit tracked in stores { tracked.writer = none }
        Disk.restart(seed)
      }
    }

    expect_each_matches(stores)
  }
}

test "a reader doesn't see a copy's write in a log that its own store has just replaced" {
  var writer = Writer.open("lab", 100, may_create: true)
  record(edit writer, "a")
  copy_with_links("lab", "copy")
  shared_log = io.open("lab/results.log")

  record(edit writer, "b")
  var other = Writer.open("copy", 100, may_create: false)
  record(edit other, "c")

  // The reader opened the log before both of those writes.
  folder = io.Folder.open_to_read("lab")
  Disk.open.answer_next(:ok(shared_log.into_handle()))
  contents = store.load_log(folder) else panic("the store has been started")
  expect entries_in(Store.from_log(folder, contents)) == [entry_of("a", 1), entry_of("b", 1)]
}

// This is the limit that README.md gives.
test "an old copy of the log is reported, unless it looks like a kill during the last flush" {
  (before_copy, after_copy) = (each(0..6), each(0..4))
  {
    var writer = Writer.open("lab", 1, may_create: true)
    for number in 0..=before_copy { record(edit writer, "old{number}") }
    old_log = io.read("lab/results.log")
    for number in 0..after_copy { record(edit writer, "new{number}") }
    _ = take writer
    io.save("lab/results.log", old_log)
  }

  // Every second flush merges, and so removes a run that the log before it names.
  if after_copy == 0 or (after_copy == 1 and before_copy % 2 == 0) {
    expect listing() == List.filled_by(before_copy + 1, number => entry_of("old{number}", 1))
  } else {
    files = copy Fs.files
    expect listing() fails Damage(_)
    expect Writer.open("lab", 1, may_create: true) fails Damage(_)
    expect Fs.files == files
  }
}

type Intrusion = copy_over | move_over | move_over_after_linking | move_away

// The other log is the store's own from any earlier time, or that of a copy which has gone on with
// other names. So it may have the same marker, the same size and even the same last entry.
test "a writer goes on only while the log is the one that it wrote, whatever it's asked next" (
  table_size: SmallTable,
  before_copy: List<Name>,
  after_copy: List<(Name, Name?)>,
  intrusion: Intrusion,
  next: Name,
) {
  var writer = Writer.open("lab", table_size, may_create: true)
  for name in before_copy { record(edit writer, name.name) }

  io.make_folders("twin")
  for file in io.list_names("lab") { io.copy_file("lab/{file}", "twin/{file}") }
  var twin = Writer.open("twin", table_size, may_create: false)
  for (ours, theirs) in after_copy {
    record(edit writer, ours.name)
    if theirs is some(name) { record(edit twin, name.name) }
  }

  (own_log, other_log) = (io.read("lab/results.log"), io.read("twin/results.log"))
  if intrusion is :move_over_after_linking { copy_with_links("lab", "copy") }
  match intrusion {
    :copy_over => write_over("lab/results.log", other_log)
    :move_over | :move_over_after_linking => io.save("lab/results.log", other_log)
    :move_away => io.rename("lab/results.log", "results.log")
  }

  if intrusion is :copy_over and other_log == own_log {
    record(edit writer, next.name)
    expect Store.open("lab").get(next.name) == :recorded(measured(1))
  } else {
    files = copy Fs.files
    expect writer.apply([write_of(next.name)]) fails io.Error { .. }
    expect Fs.files == files and not writer.is_usable
  }
}

test "runs that are flushed while a reader opens the store aren't taken for damage" {
  var writer = Writer.open("lab", 1, may_create: true)
  first_log = io.open("lab/results.log")
  first_metadata = file_details.metadata_of(first_log)
  for specimen in ["a", "b", "c"] { record(edit writer, specimen) }

  // The reader's first look finds the log from before both flushes.
  folder = io.Folder.open_to_read("lab")
  Disk.open.answer_next(:ok(first_log.into_handle()))
  for _ in 0..2 { FileInfo.stat.answer_next(:ok(first_metadata)) }  // Before and after it's opened.
  expect store.load_log(folder)?.appended == [entry_of("c", 1)]
}
