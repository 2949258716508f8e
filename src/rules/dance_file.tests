// A file with one dance, so that a test needs to give only the lines that it's about.
import server/scenarios { CommandResult }
import ../main { run_on }

// Line 1 defines a double step of four beats, and the fields follow in order. With no definitions,
// and a tune of one phrase, the first line of `phrases` is line 5.
pub data DanceFile { definitions: Text = "", tune: Text, phrases: Text, sides: Text = "" }

pub fn DanceFile.run(self, command: Str) -> CommandResult {
  parts: List<Text> = [
    "step double: step step step hop",
    @definitions,
    "tune T: {indented(@tune)}",
    "dance D:",
    "  tune: T",
    "  {indented(@phrases)}",
    @sides,
  ]

  run_on(command, parts.filter(part => part != "").join("\n"))
}

fn indented(lines: Str) -> Text { lines.replace("\n", "\n  ") }
