// What the claims about lookups, listings and flushes suppose of the disk, and what they promise.
// None of this is built into the program.
import ./log_format { Base, Contents }
import ./memtable { Memtable }
import ./results { Entry, Measurement }
import ./run { Run, RunInfo, is_block }
import ./sorted_entries { is_ascending, newest_in, result_in }

// The entries in each run's file, by its number. A proof can't see the disk, so each claim is made
// for every `Stored` that the calls so far agree with.
pub spec data Stored { by_number: SpecMap<Int, List<Entry>> }

spec fn Stored.in_file(self, info: RunInfo) -> [Entry] { @by_number.get(info.number) else [] }

pub spec fn Stored.entries(self, run: Run) -> [Entry] { @in_file(run.info) }

// Each of these open runs has its own file's index.
pub spec fn Stored.has_runs(self, runs: [Run]) -> Bool {
  every run in runs { run.is_index_of(@entries(run)) }
}

// Each block that was read without a failure is the one in the file.
pub spec fn Stored.agrees_with_reads(self) -> Bool {
  every Run.read_block(run, position) returned block { is_block(block, @entries(run), position) }
}

// Each run that was written is in its file, and each that was opened got its file's index.
pub spec fn Stored.agrees_with_new_runs(self) -> Bool {
  (every run.write returned written { @in_file(written.info) == written.entries })
    and every Run.open returned opened { opened.is_index_of(@entries(opened)) }
}

pub spec fn Stored.is_source_of(self, runs: [Run]) -> Bool {
  @has_runs(runs) and @agrees_with_reads()
}

// All that a writer's claims suppose, if it began with these runs.
pub spec fn Stored.is_behind(self, runs: [Run]) -> Bool {
  @is_source_of(runs) and @agrees_with_new_runs()
}

pub spec fn Stored.lists(self, runs: [Run]) -> [[Entry]] { runs.map(run => @entries(run)) }

// The result that a specimen should have: the table's, or else that of the newest run that has one.
pub spec fn Stored.newest(
  self,
  memtable: Memtable,
  newest_first: [Run],
  specimen: Str,
) -> Measurement? {
  memtable.get(specimen) else newest_in(@lists(newest_first), specimen)
}

pub spec fn Stored.are_newest(
  self,
  entries: [Entry],
  memtable: Memtable,
  newest_first: [Run],
) -> Bool {
  every entry in entries {
    @newest(memtable, newest_first, entry.specimen) == entry.measurement
  }
}

// `entries` has just the specimens that have a result, each once, in order and with its newest one.
pub spec fn Stored.is_listing(
  self,
  entries: [Entry],
  memtable: Memtable,
  newest_first: [Run],
) -> Bool {
  is_ascending(entries) and every specimen: Text {
    result_in(entries, specimen) == @newest(memtable, newest_first, specimen)
  }
}

// The specimen's last result in some entries that are in the order of writing.
pub spec fn last_in(entries: [Entry], specimen: Str) -> Measurement? {
  claim if is_ascending(entries) { result == result_in(entries, specimen) }

  last = entries.last() else return none
  if last.specimen == specimen {
    last.measurement
  } else {
    last_in(entries[..entries.size - 1], specimen)
  }
}

// The result that a log stands for: its own last entry, or else that of its newest run with one.
pub spec fn Stored.in_log(self, base: Base, appended: [Entry], specimen: Str) -> Measurement? {
  last_in(appended, specimen)
    else last_in(base.entries, specimen)
    else newest_in(base.runs.map(info => @in_file(info)), specimen)
}

pub spec fn Stored.in_found_log(self, found: Contents?, specimen: Str) -> Measurement? {
  if found is some(log) { @in_log(log.base, log.appended, specimen) } else { none }
}
