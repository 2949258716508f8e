// README.md's first dance runs as it's shown there.
import server/scenarios { CommandResult, run_command, write_file }
import ../main { with_tool }

with scenarios

const readme: Str = embed "../../README.md"

// Returns the indented blocks of that section, without their indent.
fn first_dance_blocks() -> List<Text> {
  section = readme.cut_text("## A first dance\n").1 else panic("the section is missing")
  section.cut_text("\n## ").0
    .lines()
    .split_where(line => line != "" and not line.starts_with("    "))
    .map(block => block.map(line => line.trim_prefix("    ")).join("\n").trim_chars("\n") + "\n")
    .filter(block => not block.is_blank())
}

fn run_as_shown(command: Str) -> CommandResult {
  run_command(command.trim().trim_prefix("out/morris "))
}

test "the first dance goes from its file to a crib sheet" {
  [file, check, problems, new_line_9, crib, sheet] =
    first_dance_blocks() else panic("expected six blocks")
  with_tool(() => {
    write_file("first.morris", file)
    expect run_as_shown(check) == CommandResult { exit_code: 1, stdout: problems }

    write_file("first.morris", file.replace("{file.lines()[8]}\n", new_line_9))
    expect run_as_shown(crib) == CommandResult { stdout: sheet }
  })
}
