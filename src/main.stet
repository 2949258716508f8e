// Reads the command line and the teacher's file, and prints what she asked for.
import cli
import io
import system
import ./book
import ./diagram { Every }
import ./outline { Mistake }
import ./passages { Bars }
import ./report { NotFound, Report, Request, View }

// Follows six morris dancers through the music, beat by beat.
data Options {
  dance: Text?,  // only this dance
  side: Text?,   // only as this side dances it
  command: Command,
}

type Command =
  | check(file: cli.File)             // list the problems, each with its bar and beat
  | crib(file: cli.File, Crib)        // print a crib sheet for each dancer
  | diagram(file: cli.File, Diagram)  // draw the set as the dance goes on
  | beats(file: cli.File, Beats)      // list each dancer's place, facing and free foot on each beat

type Bar = Int where it >= 1, "counts bars from 1"

data Diagram {
  every: Every = :bar,  // how often to draw the set
  from: Bar = 1,        // the first bar to draw
  to: Bar?,             // the last bar to draw
} where from <= (to else from), "--from is after --to"

data Beats {
  from: Bar = 1,  // the first bar to list
  to: Bar?,       // the last bar to list
} where from <= (to else from), "--from is after --to"

data Crib {
  dancer: Text?,  // only this dancer's sheet, by name or number
}

Options is cli.Cli {
  dance as "--dance NAME", side as "--side NAME", command as "COMMAND"
}

Diagram is cli.Cli { every as "--every", from as "--from BAR", to as "--to BAR" }
Beats is cli.Cli { from as "--from BAR", to as "--to BAR" }
Crib is cli.Cli { dancer as "--dancer NAME" }

fn run(options: Options) -> Report {
  (file, view) = options.command.file_and_view()
  source = io.read_text(file.path())
  report.write(book.read(source), Request { view, dance: options.dance, side: options.side })
}

fn Command.file_and_view(self) -> (cli.File, View) {
  match self {
    :check(file) => (file, :problems_only)
    :crib(file, crib) => (file, :crib(crib.dancer))
    :diagram(file, wanted) =>
      (file, :diagram(wanted.every, Bars { first: wanted.from, last: wanted.to }))
    :beats(file, wanted) => (file, :beats(Bars { first: wanted.from, last: wanted.to }))
  }
}

// Prints the message on standard error, with any control characters escaped, and returns the code.
fn report_error(exit_code: u8, message: Str) -> u8 {
  io.report(exit_code, "morris: {system.unquoted_line(message)}")
}

fn main() -> u8 {
  // Unless the output is lost, the whole report is printed, and the exit code gives its verdict.
  claim every report.write(_, _) returned written {
    if io.with_stdout failed _ {
      result == 3
    } else {
      io.printed() == written.text.bytes and result == if written.has_problems { 1 } else { 0 }
    }
  }

  // Once the command line is understood, a run that makes no report exits with 2.
  claim report.write returned _ or cli.report called or result == 2

  options = cli.read<Options>("morris", reject_repeats: true) catch e { return cli.report(e) }
  written = run(options) catch failure {
    return report_error(2, match failure {
      io.Error(e) => "{e}"
      Mistake(mistake) => "line {mistake.line}: {mistake.message}"
      NotFound(missing) => missing.message
    })
  }

  io.with_stdout(add => add(written.text)) catch e {
    return report_error(3, "the output is incomplete: {e.text()}")
  }

  if written.has_problems { 1 } else { 0 }
}
