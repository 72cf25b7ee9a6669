// Turning the program's arguments into a request. The comments on `Options`' fields, `Command`'s
// cases and `Arguments` are the text of --help.
import cli
import ./measurement { Measurement, Reading }
import ./rename { Rename }
import ./words { Specimen, reason_of }
import ./write { Write }
import ./writer { TableSize }

pub data Request { folder: Path, options: Options, action: Action }
pub type Action = write(Write) | get(Specimen) | history(Specimen) | list | batch

// A new option also needs a field in `Place`, and a test fails until it has one.
pub data Options {
  table_size: TableSize = 10_000,  // flush the memory table to a run after this many writes
}

pub Options is cli.Cli

// A command that ends with a reason also needs a pattern in `with_reason_as_operands`.
type Command =
  | record(specimen: Specimen, strength: Reading, stretch: Reading)  // store a new result
  // replace a result, optionally ending with: because REASON
  | correct(specimen: Specimen, strength: Reading, stretch: Reading, because: Reason?)
  | withdraw(specimen: Specimen, because: Reason)  // take a result out, ending with: because REASON
  // move a result to another name, ending with: because REASON
  | rename(old: Specimen, new: Specimen, because: Reason)
  | get(specimen: Specimen)  // print a specimen's newest result
  | history(specimen: Specimen)  // print a specimen's revisions, oldest first
  | list  // print every specimen's newest result, in order
  | batch  // make the record, correct, withdraw or rename on each line of standard input

// Keeps tensile test results in the folder STORE. Strength is in MPa, and stretch is in percent.
data Arguments { skipped_store: Text, options: Options, command: Command }
Arguments is cli.Cli { skipped_store as "STORE", command as "COMMAND" }

// The same arguments, read only as far as STORE. It has to skip each option without judging its
// value, since one that comes after STORE may replace that.
data Place { store: cli.File, table_size: Text?, skipped_rest: cli.Rest }
Place is cli.Cli { store as "STORE", skipped_rest as "COMMAND" }

// The arguments are read twice. A reason's words may look like options, so `Arguments` is read from
// an edited copy. But a path can only come from the arguments just as they were given.
pub fn read() -> Request {
  given = Env.args()
  edited = with_reason_as_operands(given.map(argument => argument[..]))
  arguments = cli.parse<Arguments>("specimens", edited)
  folder = cli.read<Place>("specimens").store.path()
  Request { folder, options: arguments.options, action: arguments.command.action() }
}

fn Command.action(self) -> Action {
  match self {
    :record(specimen, strength, stretch) =>
      :write(Write(specimen, :recorded(Measurement { strength, stretch })))
    :correct(specimen, strength, stretch, because) =>
      :write(Write(specimen, :corrected(Measurement { strength, stretch }, because.map(text_of))))
    :withdraw(specimen, because) => :write(Write(specimen, :withdrawn(text_of(because))))
    :rename(old_name, new_name, because) =>
      :write(:rename(Rename(old_name, new_name, text_of(because))))
    :get(specimen) => :get(specimen)
    :history(specimen) => :history(specimen)
    :list => :list
    :batch => :batch
  }
}

type Reason = List<cli.AnyText>
  where reason_in(it) is not none, "has to be the word because, and then printable words"

// The reason that follows "because", whose words may be in one argument or several.
fn reason_in(arguments: [cli.AnyText]) -> Text? {
  if (try arguments.first()).text() != "because" { return none }
  text = arguments[1..].map(argument => argument.text()).join(" ")
  reason_of(text.words().list())
}

fn text_of(reason: Reason) -> Text { reason_in(reason) else panic("a Reason has one") }

// Adds `--` after the `because` that begins a reason, so that none of its words is taken for an
// option. A store or a specimen may be named because too, so that word is known by its position.
fn with_reason_as_operands(arguments: [Str]) -> List<Str> {
  var operands = List<Str>(), at = 0
  while arguments.get(at) is some(argument) and argument != "--" {
    if option_size(argument) is some(size) {
      at += size
      continue
    }

    at += 1
    operands.push(argument)
    if operands is [_, "correct", _, _, _, "because"]
        | [_, "withdraw", _, "because"]
        | [_, "rename", _, _, "because"] {
      return arguments[..at] + ["--"] + arguments[at..]
    }
  }

  copy arguments
}

// Returns how many arguments an option takes up, or none if this isn't one of `Options`. It asks
// the parser, so that there's no list of them to keep up to date here.
fn option_size(argument: Str) -> Size? {
  (name, joined_value) = argument.cut('=')
  if not name.starts_with("-") or name == "--" { return none }
  _ = cli.parse<Options>("specimens", [name]) catch e {
    if e.reason is not :missing_value { return none }
    return if joined_value is none { 2 } else { 1 }
  }

  1  // It's a flag.
}
