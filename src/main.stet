// The command line. This is the only module that reads or prints anything.
import cli
import io
import system
import ./definitions { Definitions }
import ./parser
import ./reasoner
import ./report

// Deduces which categories of listing fall under which others, from their definitions.
type Command =
  // print the hierarchy, and the equivalent and impossible categories
  | classify(file: cli.FileOrDash)

Command is cli.Cli

const bad_input: u8 = 2
const lost_output: u8 = 3

// Why the command couldn't answer, as lines for standard error.
data Stopped { exit_code: u8, messages: List<Text> }

fn main() -> u8 {
  command = cli.read<Command>("categories") catch e { return cli.report(e) }
  run(command) catch stopped {
    for message in stopped.messages { Log.line("{system.unquoted_line(message)}") }
    return stopped.exit_code
  }
}

fn run(command: Command) -> u8 {
  match command {
    :classify(file) => {
      print(report.classification(reasoner.deduce(parse(file, read(file)))))
      0
    }
  }
}

fn read(file: cli.FileOrDash) -> Text {
  contents = io.reader_or_stdin(file.path()).read_all() catch e { fail stop(bad_input, "{e}") }
  contents.into_text() else fail stop(bad_input, "{file.text()} has to be saved as UTF-8")
}

fn parse(file: cli.FileOrDash, source: Str) -> Definitions {
  parser.parse(source) catch refused {
    messages = refused.mistakes.map(each => {
      "{file.text()}:{each.line}:{each.mistake.column}: {each.mistake.message}"
    })

    fail Stopped { exit_code: bad_input, messages }
  }
}

fn print(text: Str) {
  io.with_stdout(add => add(text)) catch e {
    fail stop(lost_output, "the output is incomplete: {e.text()}")
  }
}

fn stop(exit_code: u8, message: Str) -> Stopped {
  Stopped { exit_code, messages: ["categories: {message}"] }
}
