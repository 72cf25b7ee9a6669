// What the claims about lookups, listings and flushes suppose of the disk, and what they promise.
// None of this is built into the program.
import ./entry { Entry }
import ./log_format { Base, Contents }
import ./memtable { Memtable }
import ./revision { Revision, joined }
import ./run { Run, RunInfo, is_block }
import ./sorted_entries { is_ascending, joined_in, revisions_in }

// The entries in each run's file and where its blocks are cut, by its number. A proof can't see the
// disk, so each claim is made for every `Stored` that the calls so far agree with.
pub spec data Stored {
  by_number: SpecMap<Int, List<Entry>>,
  cuts_by_number: SpecMap<Int, List<Int>>,
}

spec fn Stored.in_file(self, info: RunInfo) -> [Entry] { @by_number.get(info.number) else [] }

pub spec fn Stored.entries(self, run: Run) -> [Entry] { @in_file(run.info) }

pub spec fn Stored.cuts(self, run: Run) -> [Int] { @cuts_by_number.get(run.info.number) else [] }

// This open run has its own file's index.
pub spec fn Stored.has_run(self, run: Run) -> Bool { run.is_index_of(@entries(run), @cuts(run)) }

pub spec fn Stored.has_runs(self, runs: [Run]) -> Bool {
  every run in runs { @has_run(run) }
}

// Each block that was read without a failure is the one in the file.
pub spec fn Stored.agrees_with_reads(self) -> Bool {
  every Run.read_block(run, position) returned block {
    is_block(block, @entries(run), @cuts(run), position)
  }
}

// Each run that was written is in its file, and each that was opened got its file's index.
pub spec fn Stored.agrees_with_new_runs(self) -> Bool {
  (every run.write returned written { @in_file(written.info) == written.entries })
    and every Run.open returned opened { @has_run(opened) }
}

pub spec fn Stored.is_source_of(self, runs: [Run]) -> Bool {
  @has_runs(runs) and @agrees_with_reads()
}

// All that a writer's claims suppose, if it began with these runs.
pub spec fn Stored.is_behind(self, runs: [Run]) -> Bool {
  @is_source_of(runs) and @agrees_with_new_runs()
}

pub spec fn Stored.lists(self, runs: [Run]) -> [[Entry]] { runs.map(run => @entries(run)) }

// The history that a specimen should have: its revisions in each run, and then those in the table.
pub spec fn Stored.history_of(
  self,
  memtable: Memtable,
  newest_first: [Run],
  specimen: Str,
) -> [Revision] {
  joined(joined_in(@lists(newest_first), specimen), memtable.get(specimen))
}

pub spec fn Stored.are_histories(
  self,
  entries: [Entry],
  memtable: Memtable,
  newest_first: [Run],
) -> Bool {
  every entry in entries {
    @history_of(memtable, newest_first, entry.specimen) == entry.revisions
  }
}

// `entries` has just the specimens that have revisions, each once, in order and with all of them.
pub spec fn Stored.is_listing(
  self,
  entries: [Entry],
  memtable: Memtable,
  newest_first: [Run],
) -> Bool {
  is_ascending(entries) and every specimen: Text {
    revisions_in(entries, specimen) == @history_of(memtable, newest_first, specimen)
  }
}

// The specimen's revisions after some entries in the order of writing, if they began as `first`.
pub spec fn replayed(entries: [Entry], specimen: Str, first: [Revision]) -> [Revision] {
  claim if is_ascending(entries) { result == joined(first, revisions_in(entries, specimen)) }

  last = entries.last() else return first
  before = replayed(entries[..entries.size - 1], specimen, first)
  if last.specimen == specimen { joined(before, last.revisions) } else { before }
}

// The history that a log stands for: what's in its runs, and then its own entries.
pub spec fn Stored.in_log(self, base: Base, appended: [Entry], specimen: Str) -> [Revision] {
  joined(
    joined_in(base.runs.map(info => @in_file(info)), specimen),
    replayed(appended, specimen, replayed(base.entries, specimen, [])),
  )
}

pub spec fn Stored.in_found_log(self, found: Contents?, specimen: Str) -> [Revision] {
  if found is some(log) { @in_log(log.base, log.appended, specimen) } else { [] }
}
