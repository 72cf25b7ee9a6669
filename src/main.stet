// The command that drives the storage engine.
import cli
import io
import system
import ./batch
import ./command_line { Request }
import ./entry { Entry }
import ./revision { Revision }
import ./run as run_file
import ./scan
import ./store { Store }
import ./stored { Stored }
import ./write { Write }
import ./write_log { WriteLog }
import ./writer { TableSize, Writer, are_logged }

// The log that this process last started or resumed is on the disk, and doesn't name the run. Until
// then, a power cut could bring back a log that does. Nor can the run be from after a later log.
spec fn is_unneeded(number: Int) -> Bool {
  if WriteLog.start called {
    last WriteLog.start(_, base) returned _ and not base.names(number) and base.accounts_for(number)
  } else {
    last WriteLog.resume(_, contents) returned _
      and not contents.base.names(number)
      and contents.base.accounts_for(number)
  }
}

// No command removes a run that the store needs, or has any other way to change a file.
claim before run_file.remove(_, number) { is_unneeded(number) }

claim never uses files except [
  files.read,
  io.Folder.open_to_edit,
  io.Folder.lock,
  io.make_folders,
  run_file.write,
  run_file.remove,
  WriteLog.start,
  WriteLog.resume,
  WriteLog.append,
]

// No command acknowledges a write until the writer has accepted it, and synced what it adds to the
// log.
claim before Write.acknowledgment(write) {
  any Writer.apply(_, writes) returned refusals {
    are_logged(writes, refusals)
      and any i in 0..writes.size { writes[i] == write and refusals.get(i) is some(none) }
  }
}

const exit_refused: u8 = 1
const exit_failed: u8 = 3

fn report(code: u8, message: Str) -> u8 {
  io.report(code, "specimens: {system.unquoted_line(message)}")
}

fn report_unknown(specimen: Str) -> u8 { report(exit_refused, "{specimen} has no result") }

fn write_one(folder: Path, table_size: TableSize, write: Write) -> u8 {
  claim before io.write_stdout(_) {
    any Writer.apply returned refusals { refusals == [none] }
  }

  var writer = Writer.open(folder, table_size, may_create: write.is_record())
  if writer.apply([write])[0] is some(refusal) {
    return report(exit_refused, write.explain(refusal))
  }

  io.write_stdout(write.acknowledgment())
  0
}

fn write_many(folder: Path, table_size: TableSize) -> u8 {
  var writer = Writer.open(folder, table_size, may_create: true)
  if batch.run(edit writer) { 0 } else { exit_refused }
}

fn get(folder: Path, specimen: Str) -> u8 {
  claim never uses files except [files.read]

  // It prints the result that the history ends with, and refuses only if there's none.
  claim every stored: Stored {
    every Store.open returned store {
      if succeeds and stored.is_source_of(store.runs) {
        if store.history_of(stored, specimen).last()?.measurement() is some(measurement) {
          result == 0 and io.printed() == measurement.line(specimen).bytes
        } else {
          result == exit_refused and io.write_stdout never called
        }
      }
    }
  }

  match Store.open(folder).get(specimen) {
    none => report_unknown(specimen)
    some(:withdrawn(reason)) => report(exit_refused, "{specimen} was withdrawn: {reason}")
    some(
      :earlier(current)
        | :recorded(current)
        | :corrected(current, _)
        | :recorded_by_rename(current, _)
    ) => {
      io.write_stdout(current.line(specimen))
      0
    }
  }
}

spec fn numbered_lines(revisions: [Revision]) -> [u8] {
  range_list(0, revisions.size).flat_map(i => revisions[i].line(i + 1).bytes)
}

fn print_revisions(revisions: [Revision]) {
  claim if succeeds { io.printed() == numbered_lines(revisions) }

  io.with_stdout(add => for i, revision in revisions { add(revision.line(i + 1)) })
}

fn print_history(folder: Path, specimen: Str) -> u8 {
  claim never uses files except [files.read]

  // It prints the whole history, and refuses only if there's none.
  claim every stored: Stored {
    every Store.open returned store {
      if succeeds and stored.is_source_of(store.runs) {
        whole = store.history_of(stored, specimen)
        if whole.is_empty() {
          result == exit_refused and io.with_stdout never called
        } else {
          result == 0 and io.printed() == numbered_lines(whole)
        }
      }
    }
  }

  revisions = Store.open(folder).history(specimen)
  if revisions.is_empty() { return report_unknown(specimen) }
  print_revisions(revisions)
  0
}

// A line for each history that ends with a result, and nothing for one that ends with a withdrawal.
spec fn newest_lines(entries: [Entry]) -> [u8] {
  entries.flat_map(entry => {
    if entry.revisions.last()?.measurement() is some(newest) {
      newest.line(entry.specimen).bytes
    } else {
      []
    }
  })
}

fn print_newest(entries: [Entry]) {
  claim if succeeds { io.printed() == newest_lines(entries) }

  io.with_stdout(
    add => for entry in entries {
      if entry.revisions.last()?.measurement() is some(current) {
        add(current.line(entry.specimen))
      }
    }
  )
}

fn list(folder: Path) -> u8 {
  claim never uses files except [files.read]
  claim if succeeds { Store.open returned _ and Store.scan returned _ }

  // It prints the result that each specimen's whole history ends with, and nothing else.
  claim if succeeds { io.printed() == newest_lines(scan.passed_on()) }
  claim every stored: Stored {
    every Store.open returned store {
      if succeeds and stored.is_source_of(store.runs) {
        stored.is_listing(scan.passed_on(), store.memtable, store.runs)
      }
    }
  }

  Store.open(folder).scan(entries => print_newest(entries))
  0
}

fn run(request: Request) -> u8 {
  table_size = request.options.table_size
  match request.action {
    :write(write) => write_one(request.folder, table_size, write)
    :get(specimen) => get(request.folder, specimen)
    :history(specimen) => print_history(request.folder, specimen)
    :list => list(request.folder)
    :batch => write_many(request.folder, table_size)
  }
}

fn main() -> u8 {
  request = command_line.read() catch e { return cli.report(e) }
  run(request) catch e { io.report(exit_failed, "specimens: {e}") }
}
