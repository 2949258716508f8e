// Reads the command line and the teacher's file, and prints what she asked for.
import cli
import io
import system
import ./book
import ./outline { Mistake }
import ./report { NotFound, Report, Request }

// Follows six morris dancers through the music, beat by beat.
data Options {
  dance: Text?,  // only this dance
  side: Text?,   // only as this side dances it
  command: Command,
}

type Command =
  | check(file: cli.File)  // list the problems, each with its bar and beat

Options is cli.Cli {
  dance as "--dance NAME", side as "--side NAME", command as "COMMAND"
}

fn run(options: Options) -> Report {
  source = io.read_text(options.command.file().path())
  report.write(book.read(source), Request { dance: options.dance, side: options.side })
}

fn Command.file(self) -> cli.File {
  match self {
    :check(file) => file
  }
}

// Prints the message on standard error, with any control characters escaped, and returns the code.
fn report_error(exit_code: u8, message: Str) -> u8 {
  io.report(exit_code, "morris: {system.unquoted_line(message)}")
}

fn main() -> u8 {
  options = cli.read<Options>("morris") catch e { return cli.report(e) }
  written = run(options) catch failure {
    return report_error(2, match failure {
      io.Error(e) => "{e}"
      Mistake(mistake) => "line {mistake.line}: {mistake.message}"
      NotFound(missing) => missing.message
    })
  }

  io.with_stdout(add => add(written.text)) catch e {
    return report_error(3, "the output is incomplete: {e.text()}")
  }

  if written.has_problems { 1 } else { 0 }
}
