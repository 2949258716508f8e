// Tests the command line, by running the real main on a simulated machine. The tests of the rules
// of a dance do the same, and are in rules/.
import server/scenarios { CommandResult, run_command, start_command, write_file }

with scenarios

pub const vale: Str = embed "../dances/vale.morris"

const muddle = """
  step double: step step step hop
  tune Jig: A: 2 bars
  dance Muddle:
    tune: Jig
    A: double x3
    A: first corners: double x2, to opposite
  """

// Gives the scene a machine that has those two files, to run several commands on.
pub fn with_tool(scene: fn()) {
  scenarios.run(main, autostart: false, files: [("vale", vale), ("muddle", muddle)], scene)
}

// Runs one command, on a file with this text.
pub fn run_on(command: Str, source: Str) -> CommandResult {
  var outcome = CommandResult {}
  scenarios.run(main, autostart: false, files: [("d", source)], () => {
    outcome = run_command("{command} d")
  })

  outcome
}

pub fn refusal(message: Str) -> CommandResult {
  CommandResult { exit_code: 2, stderr: "morris: {message}\n" }
}

test "check covers every dance and side, or those that are named" {
  with_tool(() => {
    expect run_command("check vale") == CommandResult {
      stdout: """
        Practice (Upper Vale): no problems
        Practice (Nether Vale): no problems
        Vale Corners (Upper Vale): no problems
        Vale Corners (Nether Vale): no problems
        Changing Corners (Upper Vale): no problems
        Changing Corners (Nether Vale): no problems

        """,
    }

    expect run_command("check vale --dance practice --side 'nether vale'")
      == CommandResult { stdout: "Practice (Nether Vale): no problems\n" }
  })
}

test "problems are listed, and the exit code is 1" {
  with_tool(() => {
    expect run_command("check muddle") == CommandResult {
      exit_code: 1,
      stdout: """
        Muddle: 3 problems
          bar 2, beat 4 (A1): the phrase is overrun by 4 beats, cutting off double: 12 are written, and the music has 8 (line 5)
          bar 3, beat 1 (A2): No. 2, No. 3, No. 4 and No. 5 have no instruction for 8 beats (line 6)
          bar 3, beat 4 (A2): No. 1 and No. 6 are on one spot (line 6)

        """,
    }
  })
}

test "crib prints six sheets, or one dancer's" {
  with_tool(() => {
    expect run_command("crib vale --dance Practice --side 'Nether Vale'").stdout.count("crib sheet")
      == 6

    sheet = run_command("crib vale --dance Practice --dancer bea").stdout
    expect sheet.starts_with("Practice (Upper Vale): crib sheet for Bea (2)\n")
    expect sheet.count("crib sheet") == 1
    expect run_command("crib vale --dancer 7")
      == refusal("there's no dancer called '7'; give a name, or 1 to 6")
  })
}

test "every command ends with the problems that check finds" {
  command = each("check", "crib", "diagram", "beats")
  with_tool(() => {
    shown = run_command("{command} muddle")
    expect shown.exit_code == 1 and shown.stdout.ends_with(run_command("check muddle").stdout)
  })
}

test "what can't be read or found is refused" {
  with_tool(() => {
    expect run_command("check x") == refusal("\"x\": no such file or folder")
    expect run_command("check vale --dance Hey") == refusal(
      "there's no dance called 'Hey'; the file has 'Practice', 'Vale Corners', 'Changing Corners'"
    )
    expect run_command("check muddle --side Vale")
      == refusal("there's no side called 'Vale'; the file has none")
    write_file("x", "")
    expect run_command("check x") == refusal("the file has no dance")
    write_file("x", "figure a: galley\nside One: step galley: hop\nside Two: lead: left")
    expect run_command("check x")
      == refusal("line 1: for Two, there's no step or figure called 'galley'")
  })
}

test "a reader that goes away ends the tool with 141" {
  with_tool(() => {
    process = start_command("check vale")
    process.close_output()
    expect process.wait_for_exit(1m) == 141
  })
}

test "a second --dance doesn't hide the first one's problems" {
  source = """
    step walk: step
    tune T: A: 1 bar
    dance Bad:
      tune: T
      A: walk x5
    dance Good:
      tune: T
      A: walk x4
    """

  expect run_on("check --dance Bad --dance Good", source)
    == refusal("--dance was given twice (see --help)")
}

test "each option with a value is refused a second time, wherever it is" {
  (command, option, first, other) = each(
    ("check", "--dance", "Practice", "'Vale Corners'"),
    ("crib", "--side", "'Upper Vale'", "'Nether Vale'"),
    ("crib", "--dancer", "1", "2"),
    ("diagram", "--every", "bar", "beat"),
    ("diagram", "--from", "1", "2"),
    ("diagram", "--to", "1", "2"),
    ("beats", "--from", "1", "2"),
    ("beats", "--to", "1", "2"),
  )

  with_tool(() => {
    refused = refusal("{option} was given twice (see --help)")
    for second in [first, other] {
      expect run_command("{command} vale {option} {first} {option} {second}") == refused
      expect run_command("{command} {option}={first} vale {option}={second}") == refused
      if option is "--dance" | "--side" {
        expect run_command("{option} {first} {command} vale {option} {second}") == refused
      }
    }
  })
}
