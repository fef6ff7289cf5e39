// The command line. This is the only module that reads or prints anything.
import cli
import io
import system
import ./answer
import ./change_report { Reporter }
import ./comparison { Comparison }
import ./definitions { Definitions }
import ./edits
import ./explanation { Explainer }
import ./faithfulness { are_alike, is_empty_if_alike }
import ./meaning { follows }
import ./name_ids { NameId }
import ./names
import ./parser
import ./reasoner
import ./report
import ./terms { TermId }
import ./version { is_impossible }

// Deduces which categories of listing fall under which others, from their definitions.
type Command =
  // print the hierarchy, and the equivalent and impossible categories
  | classify(file: cli.FileOrDash, ClassifyOptions)
  // show why CATEGORY falls under BROADER, or else why it's placed as it is
  | explain(file: cli.FileOrDash, category: Text, broader: Text?)
  // show how two versions of a catalog differ in what's deduced
  | compare(old: cli.FileOrDash, new: cli.FileOrDash, CompareOptions)

data ClassifyOptions {
  no_helpers: Bool,  // leave the categories whose names begin with _ out of the hierarchy
}

data CompareOptions {
  why: Bool,  // point to the edited lines behind each change
}

Command is cli.Cli

const does_not_follow: u8 = 1
const changed: u8 = 1
const bad_input: u8 = 2
const lost_output: u8 = 3
const now_impossible: u8 = 4

// Why the command couldn't answer, as lines for standard error.
data Stopped { exit_code: u8, messages: List<Text> }

// A file that has no mistakes.
data Loaded { source: Text, stated: Definitions }

fn main() -> u8 {
  claim every explain(_, _, _) returned exit_code { result == exit_code }
  claim every compare(_, _, _) returned exit_code { result == exit_code }

  command = cli.read<Command>("categories") catch e { return cli.report(e) }
  run(command) catch stopped {
    for message in stopped.messages { Log.line("{system.unquoted_line(message)}") }
    return stopped.exit_code
  }
}

fn run(command: Command) -> u8 {
  match command {
    :classify(file, options) => {
      print(report.classification(reasoner.deduce(load(file).stated), options.no_helpers))
      0
    }
    :explain(file, category, broader) => explain(file, category, broader)
    :compare(old_file, new_file, options) => compare(old_file, new_file, options.why)
  }
}

fn explain(file: cli.FileOrDash, category: Str, broader: Str?) -> u8 {
  // The exit code is 1 if the placement that was asked about doesn't follow, and otherwise 0.
  claim if succeeds {
    any load(_) returned loaded {
      find(loaded.stated, category) returns narrow
        and if broader is some(name) {
          find(loaded.stated, name) returns broad
            and result == if follows(loaded.stated, :under(narrow, broad)) { 0 } else { 1 }
        } else {
          result == 0
        }
    }
  }

  Loaded { source, stated } = load(file)
  narrow = find(stated, category)
  wanted = if broader is some(name) { find(stated, name) } else { none }
  deduced = reasoner.deduce(stated)
  findings = match wanted {
    some(broad) => answer.about_placement(deduced, narrow, broad)
    none => answer.about_category(deduced, narrow)
  }

  print(Explainer { deduced, source: source.lines() }.text(findings))
  if findings.any(finding => finding is :does_not_follow(_, _)) { does_not_follow } else { 0 }
}

fn compare(old_file: cli.FileOrDash, new_file: cli.FileOrDash, why: Bool) -> u8 {
  claim if succeeds { exit_code_for(_) returned result }

  if old_file.path() is none and new_file.path() is none {
    fail stop(bad_input, "OLD and NEW can't both be standard input")
  }

  var messages = List<Text>()
  (some(older), some(newer)) = (
    try_load(old_file, edit messages),
    try_load(new_file, edit messages),
  ) else fail Stopped { exit_code: bad_input, messages }

  edited = if why { edits.between(older.source, newer.source) } else { none }
  before = reasoner.deduce(older.stated)
  after = reasoner.deduce(newer.stated)
  compared = Comparison.new(before, after)
  print(Reporter { compared, edits: edited }.text())
  exit_code_for(compared)
}

fn exit_code_for(compared: Comparison) -> u8 {
  spec is_slip = any name: NameId {
    is_impossible(compared.newer, name) and not is_impossible(compared.older, name)
  }

  claim result
    == if is_slip { 4 } else if are_alike(compared.older, compared.newer) { 0 } else { 1 }

  changes = compared.changes
  proof is_empty_if_alike(compared)
  prove if changes.now_impossible.first() is some(name) { is_impossible(compared.newer, name) }
  if not changes.now_impossible.is_empty() { return now_impossible }
  if changes.is_empty() { 0 } else { changed }
}

// If the file can't be used, this adds why to the messages, so that the next one is checked too.
fn try_load(file: cli.FileOrDash, edit messages: List<Text>) -> Loaded? {
  load(file) catch stopped {
    messages.extend(stopped.messages)
    return none
  }
}

fn load(file: cli.FileOrDash) -> Loaded {
  contents = io.reader_or_stdin(file.path()).read_all() catch e { fail stop(bad_input, "{e}") }
  source = contents.into_text() else fail stop(bad_input, "{file.text()} has to be saved as UTF-8")
  stated = parser.parse(source) catch refused {
    messages = refused.mistakes.map(each => {
      "{file.text()}:{each.line}:{each.mistake.column}: {each.mistake.message}"
    })

    fail Stopped { exit_code: bad_input, messages }
  }

  Loaded { source, stated }
}

fn find(stated: Definitions, argument: Str) -> TermId {
  claim if succeeds { stated.is_category(result) }

  stated.find_category(names.from_argument(argument))
    else fail stop(bad_input, "the category {names.echoed(argument)} isn't declared")
}

fn print(text: Str) {
  io.with_stdout(add => add(text)) catch e {
    fail stop(lost_output, "the output is incomplete: {e.text()}")
  }
}

fn stop(exit_code: u8, message: Str) -> Stopped {
  Stopped { exit_code, messages: ["categories: {message}"] }
}
