// What the claims about lookups, listings and flushes suppose of the disk, and what they promise.
// None of this is built into the program.
import ./results { Entry, Measurement }
import ./run { Run, is_block }
import ./sorted_entries { result_in }

// The entries in each run's file, by its number. A proof can't see the disk, so each claim is made
// for every `Stored` that the calls so far agree with.
pub spec data Stored { by_number: SpecMap<Int, List<Entry>> }

pub spec fn Stored.entries(self, run: Run) -> [Entry] { @by_number.get(run.info.number) else [] }

// Each of these open runs has its own file's index.
pub spec fn Stored.has_runs(self, runs: [Run]) -> Bool {
  every run in runs { run.is_index_of(@entries(run)) }
}

// Each block that was read without a failure is the one in the file.
pub spec fn Stored.agrees_with_reads(self) -> Bool {
  every Run.read_block(run, position) returned block { is_block(block, @entries(run), position) }
}

// The specimen's result in the first of the runs that has one.
pub spec fn Stored.newest(self, newest_first: [Run], specimen: Str) -> Measurement? {
  run = newest_first.first_where(run => result_in(@entries(run), specimen) is not none)
    else return none
  result_in(@entries(run), specimen)
}
