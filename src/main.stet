// The command that drives the storage engine.
import cli
import io
import system
import ./batch
import ./entry { Entry }
import ./measurement { Measurement, Reading }
import ./rename { Rename }
import ./revision { Revision }
import ./run as run_file
import ./scan
import ./store { Store }
import ./stored { Stored }
import ./words { Specimen, reason_of }
import ./write { Write }
import ./write_log { WriteLog }
import ./writer { TableSize, Writer, are_logged }

// The log that this process last started or resumed is on the disk, and doesn't name the run. Until
// then, a power cut could bring back a log that does. Nor can the run be from after a later log.
spec fn is_unneeded(number: Int) -> Bool {
  if WriteLog.start called {
    last WriteLog.start(_, base) returned _ and not base.names(number) and base.accounts_for(number)
  } else {
    last WriteLog.resume(_, contents) returned _
      and not contents.base.names(number)
      and contents.base.accounts_for(number)
  }
}

// No command removes a run that the store needs, or has any other way to change a file.
claim before run_file.remove(_, number) { is_unneeded(number) }

claim never uses files except [
  files.read,
  io.Folder.open_to_edit,
  io.Folder.lock,
  io.make_folders,
  run_file.write,
  run_file.remove,
  WriteLog.start,
  WriteLog.resume,
  WriteLog.append,
]

// No command acknowledges a write until the writer has accepted it, and synced what it adds to the
// log.
claim before Write.acknowledgment(write) {
  any Writer.apply(_, writes) returned refusals {
    are_logged(writes, refusals)
      and any i in 0..writes.size { writes[i] == write and refusals.get(i) is some(none) }
  }
}

const exit_refused: u8 = 1
const exit_failed: u8 = 3

// Keeps tensile test results in the folder STORE. Strength is in MPa, and stretch is in percent.
data Options {
  store: Text,
  table_size: TableSize = 10_000,  // flush the memory table to a run after this many writes
  command: Command,
}

Options is cli.Cli { store as "STORE", command as "COMMAND" }

// The same command line, read only as far as STORE. A path has to come from the arguments just as
// they were given, in which a reason's words may look like options.
data Place { store: cli.File, table_size: Text?, rest: cli.Rest }
Place is cli.Cli { store as "STORE", rest as "COMMAND" }

type Command =
  | record(specimen: Specimen, strength: Reading, stretch: Reading)  // store a new result
  // replace a result, optionally ending with: because REASON
  | correct(specimen: Specimen, strength: Reading, stretch: Reading, because: OptionalReason)
  | withdraw(specimen: Specimen, because: Reason)  // take a result out, ending with: because REASON
  // move a result to another name, ending with: because REASON
  | rename(old: Specimen, new: Specimen, because: Reason)
  | get(specimen: Specimen)  // print a specimen's newest result
  | history(specimen: Specimen)  // print a specimen's revisions, oldest first
  | list  // print every specimen's newest result, in order
  | batch  // make the record, correct, withdraw or rename on each line of standard input

type Reason = List<cli.AnyText>
  where reason_in(it) is not none, "has to be the word because, and then printable words"

type OptionalReason = List<cli.AnyText>
  where it.is_empty() or reason_in(it) is not none,
    "has to be the word because, and then printable words"

// The reason that follows "because", whose words may be in one argument or several.
fn reason_in(arguments: [cli.AnyText]) -> Text? {
  if (try arguments.first()).text() != "because" { return none }
  text = arguments[1..].map(argument => argument.text()).join(" ")
  reason_of(text.words().list())
}

// Adds `--` after the `because` that begins a reason, so that none of its words is taken for an
// option. A store or a specimen may be named because too, so that word is known by its position.
fn with_reason_as_operands(arguments: [Str]) -> List<Str> {
  var operands = List<Str>(), at = 0
  while arguments.get(at) is some(argument) and argument != "--" {
    at += if argument == "--table-size" { 2 } else { 1 }
    if argument.cut('=').0 == "--table-size" { continue }

    operands.push(argument)
    if operands is [_, "correct", _, _, _, "because"]
        | [_, "withdraw", _, "because"]
        | [_, "rename", _, _, "because"] {
      return arguments[..at] + ["--"] + arguments[at..]
    }
  }

  copy arguments
}

fn report(code: u8, message: Str) -> u8 {
  io.report(code, "specimens: {system.unquoted_line(message)}")
}

fn report_unknown(specimen: Str) -> u8 { report(exit_refused, "{specimen} has no result") }

fn write_one(folder: Path, table_size: TableSize, write: Write) -> u8 {
  claim before io.write_stdout(_) {
    any Writer.apply returned refusals { refusals == [none] }
  }

  var writer = Writer.open(folder, table_size, may_create: write.is_record())
  if writer.apply([write])[0] is some(refusal) {
    return report(exit_refused, write.explain(refusal))
  }

  io.write_stdout(write.acknowledgment())
  0
}

fn write_many(folder: Path, table_size: TableSize) -> u8 {
  var writer = Writer.open(folder, table_size, may_create: true)
  if batch.run(edit writer) { 0 } else { exit_refused }
}

fn get(folder: Path, specimen: Str) -> u8 {
  claim never uses files except [files.read]

  // It prints the result that the history ends with, and refuses only if there's none.
  claim every stored: Stored {
    every Store.open returned store {
      if succeeds and stored.is_source_of(store.runs) {
        if store.history_of(stored, specimen).last()?.measurement() is some(measurement) {
          result == 0 and io.printed() == measurement.line(specimen).bytes
        } else {
          result == exit_refused and io.write_stdout never called
        }
      }
    }
  }

  match Store.open(folder).get(specimen) {
    none => report_unknown(specimen)
    some(:withdrawn(reason)) => report(exit_refused, "{specimen} was withdrawn: {reason}")
    some(
      :earlier(current)
        | :recorded(current)
        | :corrected(current, _)
        | :recorded_by_rename(current, _)
    ) => {
      io.write_stdout(current.line(specimen))
      0
    }
  }
}

spec fn numbered_lines(revisions: [Revision]) -> [u8] {
  range_list(0, revisions.size).flat_map(i => revisions[i].line(i + 1).bytes)
}

fn print_revisions(revisions: [Revision]) {
  claim if succeeds { io.printed() == numbered_lines(revisions) }

  io.with_stdout(add => for i, revision in revisions { add(revision.line(i + 1)) })
}

fn print_history(folder: Path, specimen: Str) -> u8 {
  claim never uses files except [files.read]

  // It prints the whole history, and refuses only if there's none.
  claim every stored: Stored {
    every Store.open returned store {
      if succeeds and stored.is_source_of(store.runs) {
        whole = store.history_of(stored, specimen)
        if whole.is_empty() {
          result == exit_refused and io.with_stdout never called
        } else {
          result == 0 and io.printed() == numbered_lines(whole)
        }
      }
    }
  }

  revisions = Store.open(folder).history(specimen)
  if revisions.is_empty() { return report_unknown(specimen) }
  print_revisions(revisions)
  0
}

// A line for each history that ends with a result, and nothing for one that ends with a withdrawal.
spec fn newest_lines(entries: [Entry]) -> [u8] {
  entries.flat_map(entry => {
    if entry.revisions.last()?.measurement() is some(newest) {
      newest.line(entry.specimen).bytes
    } else {
      []
    }
  })
}

fn print_newest(entries: [Entry]) {
  claim if succeeds { io.printed() == newest_lines(entries) }

  io.with_stdout(
    add => for entry in entries {
      if entry.revisions.last()?.measurement() is some(current) {
        add(current.line(entry.specimen))
      }
    }
  )
}

fn list(folder: Path) -> u8 {
  claim never uses files except [files.read]
  claim if succeeds { Store.open returned _ and Store.scan returned _ }

  // It prints the result that each specimen's whole history ends with, and nothing else.
  claim if succeeds { io.printed() == newest_lines(scan.passed_on()) }
  claim every stored: Stored {
    every Store.open returned store {
      if succeeds and stored.is_source_of(store.runs) {
        stored.is_listing(scan.passed_on(), store.memtable, store.runs)
      }
    }
  }

  Store.open(folder).scan(entries => print_newest(entries))
  0
}

fn run(folder: Path, options: Options) -> u8 {
  table_size = options.table_size
  match options.command {
    :record(specimen, strength, stretch) =>
      write_one(folder, table_size, Write(specimen, :recorded(Measurement { strength, stretch })))
    :correct(specimen, strength, stretch, because) => write_one(
      folder,
      table_size,
      Write(specimen, :corrected(Measurement { strength, stretch }, reason_in(because))),
    )
    :withdraw(specimen, because) => {
      reason = reason_in(because) else panic("a Reason has one")
      write_one(folder, table_size, Write(specimen, :withdrawn(reason)))
    }
    :rename(old_name, new_name, because) => {
      reason = reason_in(because) else panic("a Reason has one")
      write_one(folder, table_size, :rename(Rename(old_name, new_name, reason)))
    }
    :get(specimen) => get(folder, specimen)
    :history(specimen) => print_history(folder, specimen)
    :list => list(folder)
    :batch => write_many(folder, table_size)
  }
}

fn main() -> u8 {
  arguments = Env.args()
  words = with_reason_as_operands(arguments.map(argument => argument[..]))
  options = cli.parse<Options>("specimens", words) catch e { return cli.report(e) }
  place = cli.read<Place>("specimens") catch e { return cli.report(e) }
  run(place.store.path(), options) catch e { io.report(exit_failed, "specimens: {e}") }
}
