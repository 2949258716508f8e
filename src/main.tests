// These tests run the real main on a simulated machine.
import server/scenarios { CommandResult, run_command, start_command, write_file }

pub const vale: Str = embed "../dances/vale.morris"

const muddle = """
  step double: step step step hop
  tune Jig: A: 2 bars
  dance Muddle:
    tune: Jig
    A: double x3
    A: first corners: double x2, to opposite
  """

pub fn with_tool(scene: fn()) {
  scenarios.run(main, autostart: false, files: [("vale", vale), ("muddle", muddle)], scene)
}

// Runs one command, on a file with this text.
pub fn run_on(command: Str, source: Str) -> CommandResult {
  var outcome = CommandResult {}
  scenarios.run(main, autostart: false, files: [("d", source)], () => {
    outcome = run_command("{command} d")
  })

  outcome
}

pub fn refusal(message: Str) -> CommandResult {
  CommandResult { exit_code: 2, stderr: "morris: {message}\n" }
}

test "check covers every dance and side, or those that are named" with scenarios {
  with_tool(() => {
    expect run_command("check vale") == CommandResult {
      stdout: """
        Practice (Upper Vale): no problems
        Practice (Nether Vale): no problems
        Vale Corners (Upper Vale): no problems
        Vale Corners (Nether Vale): no problems
        Changing Corners (Upper Vale): no problems
        Changing Corners (Nether Vale): no problems

        """,
    }

    expect run_command("check vale --dance practice --side 'nether vale'")
      == CommandResult { stdout: "Practice (Nether Vale): no problems\n" }
  })
}

test "problems are listed, and the exit code is 1" with scenarios {
  with_tool(() => {
    expect run_command("check muddle") == CommandResult {
      exit_code: 1,
      stdout: """
        Muddle: 3 problems
          bar 2, beat 4 (A1): the phrase is overrun by 4 beats, cutting off double: 12 are written, and the music has 8 (line 5)
          bar 3, beat 1 (A2): No. 2, No. 3, No. 4 and No. 5 have no instruction for 8 beats (line 6)
          bar 3, beat 4 (A2): No. 1 and No. 6 are on one spot (line 6)

        """,
    }
  })
}

test "crib prints six sheets, or one dancer's" with scenarios {
  with_tool(() => {
    expect run_command("crib vale --dance Practice --side 'Nether Vale'").stdout.count("crib sheet")
      == 6

    sheet = run_command("crib vale --dance Practice --dancer bea").stdout
    expect sheet.starts_with("Practice (Upper Vale): crib sheet for Bea (2)\n")
    expect sheet.count("crib sheet") == 1
    expect run_command("crib vale --dancer 7")
      == refusal("there's no dancer called '7'; give a name, or 1 to 6")
  })
}

test "every command ends with the problems that check finds" with scenarios {
  command = each("check", "crib", "diagram", "beats")
  with_tool(() => {
    shown = run_command("{command} muddle")
    expect shown.exit_code == 1 and shown.stdout.ends_with(run_command("check muddle").stdout)
  })
}

test "a range of bars is checked" with scenarios {
  command = each("diagram", "beats")
  with_tool(() => {
    expect run_command("{command} vale --from 3 --to 2")
      == refusal("--from is after --to (see --help)")
    expect run_command("{command} vale --from 17").stdout.count("The dance ends before these bars.")
      == 2
  })
}

test "--from, --to and --every choose the beats that are shown" with scenarios {
  command = each("diagram --every beat", "beats")
  with_tool(() => {
    shown = run_command("{command} muddle --from 2 --to 2").stdout
    expect ["1.4", "2.1", "2.2", "2.3", "2.4", "3.1"].filter(time => shown.contains("{time} "))
      == ["2.1", "2.2", "2.3", "2.4"]
  })
}

test "what can't be read or found is refused" with scenarios {
  with_tool(() => {
    expect run_command("check x") == refusal("\"x\": no such file or folder")
    expect run_command("check vale --dance Hey") == refusal(
      "there's no dance called 'Hey'; the file has 'Practice', 'Vale Corners', 'Changing Corners'"
    )
    expect run_command("check muddle --side Vale")
      == refusal("there's no side called 'Vale'; the file has none")
    write_file("x", "")
    expect run_command("check x") == refusal("the file has no dance")
    write_file("x", "figure a: galley\nside One: step galley: hop\nside Two: lead: left")
    expect run_command("check x")
      == refusal("line 1: for Two, there's no step or figure called 'galley'")
  })
}

test "a reader that goes away ends the tool with 141" with scenarios {
  with_tool(() => {
    process = start_command("check vale")
    process.close_output()
    expect process.wait_for_exit(1m) == 141
  })
}

// Runs a command on a file that begins with a double step of four beats, on line 1.
fn run_with_double(command: Str, source: Str) -> CommandResult {
  write_file("d", "step double: step step step hop\n{source}")
  run_command("{command} d")
}

test "a second --dance doesn't hide the first one's problems" with scenarios {
  source = """
    step walk: step
    tune T: A: 1 bar
    dance Bad:
      tune: T
      A: walk x5
    dance Good:
      tune: T
      A: walk x4
    """

  with_tool(() => {
    write_file("d", source)
    expect run_command("check d --dance Bad --dance Good")
      == refusal("--dance was given twice (see --help)")
  })
}

test "each option with a value is refused a second time, wherever it is" with scenarios {
  (command, option, first, other) = each(
    ("check", "--dance", "Practice", "'Vale Corners'"),
    ("crib", "--side", "'Upper Vale'", "'Nether Vale'"),
    ("crib", "--dancer", "1", "2"),
    ("diagram", "--every", "bar", "beat"),
    ("diagram", "--from", "1", "2"),
    ("diagram", "--to", "1", "2"),
    ("beats", "--from", "1", "2"),
    ("beats", "--to", "1", "2"),
  )

  with_tool(() => {
    refused = refusal("{option} was given twice (see --help)")
    for second in [first, other] {
      expect run_command("{command} vale {option} {first} {option} {second}") == refused
      expect run_command("{command} {option}={first} vale {option}={second}") == refused
      if option is "--dance" | "--side" {
        expect run_command("{option} {first} {command} vale {option} {second}") == refused
      }
    }
  })
}

test "a diagram that begins partway through starts from how the set then stood" with scenarios {
  source = """
    tune T: A: 2 bars
    dance D:
      tune: T
      A:
        double, facing in
        together:
          1: double, facing up, forward 1
          others stand
    """

  with_tool(() => {
    expect run_with_double("diagram --from 2", source) == CommandResult {
      stdout: """
        D: diagrams
        ===========
        The music is at the top. 1↑ is a dancer and their facing, + an empty place, and · the
        path since the last picture. Each picture is of the end of its bar.beat.

        A: double
        ┌ start ─────┐ ┌ 2.4 ───────┐
        │            │ │ 1↑         │
        │            │ │ ·          │
        │ 1→      2← │ │ +       2← │
        │            │ │            │
        │            │ │            │
        │            │ │            │
        │ 3→      4← │ │ 3→      4← │
        │            │ │            │
        │            │ │            │
        │            │ │            │
        │ 5→      6← │ │ 5→      6← │
        └────────────┘ └────────────┘

        D: no problems

        """,
    }
  })
}

test "an overlap's leftover beats are a gap on the sheet" with scenarios {
  source = """
    step single: step hop
    tune T: A: 2 bars
    dance D:
      tune: T
      A:
        together:
          tops: single
          first corners: double
          others stand
        double
    """

  with_tool(() => {
    expect run_with_double("crib --dancer 1", source) == CommandResult {
      exit_code: 1,
      stdout: """
        D: crib sheet for No. 1
        =======================
          bar.beat  dance                     feet       ending

        A: single, double
          1.1       single                    L hop      home, facing up, right free
          1.3       stand (see the problems)  . .        home, facing up
          2.1       double                    L R L hop  home, facing up, right free

        D: 2 problems
          bar 1, beat 1 (A): No. 1 has 2 instructions at once for 2 beats (lines 8 and 9)
          bar 1, beat 3 (A): No. 2 has no instruction for 2 beats (line 6)

        """,
    }
  })
}

test "a label that would be another phrase's name has a # in it" with scenarios {
  source = """
    tune T:
      A: 1 bar
      A2: 1 bar
    dance D:
      tune: T
      A: double
      A: stand x4
      A2: double
    """

  with_tool(() => {
    expect run_with_double("crib --dancer 6", source) == CommandResult {
      stdout: """
        D: crib sheet for No. 6
        =======================
          bar.beat  dance            feet       ending

        A #1: double
          1.1       double           L R L hop  home, facing up, right free

        A #2: stand
          2.1       stand for 1 bar  .          home, facing up

        A2: double
          3.1       double           L R L hop  home, facing up, right free

        D: no problems

        """,
    }
  })
}

test "a range of bars may begin after the dance ends" with scenarios {
  source = """
    tune T: A: 1 bar
    dance D:
      tune: T
      A: double
    """

  with_tool(() => {
    expect run_with_double("beats --from 2", source) == CommandResult {
      stdout: """
        D: beat by beat
        ===============

        The dance ends before these bars.

        D: no problems

        """,
    }
  })
}

test "an empty block is the first mistake, even after a wrong footfall and an empty side"
    with scenarios {
  source = """
    step double: step skip
    side Vale:
    tune T: A: 1 bar
    dance D:
    """

  with_tool(() => {
    write_file("d", source)
    expect run_command("check d")
      == refusal("line 4: nothing follows this colon, or is indented below it")
  })
}

test "a side's own step can't be called 'stand'" with scenarios {
  source = """
    tune T: A: 1 bar
    dance D:
      tune: T
      A: stand x4
    side Vale:
      step Stand: jump
    """

  with_tool(() => {
    write_file("d", source)
    expect run_command("check d") == refusal(
      "line 6: a name can't be 'stand' or 'others stand', hold a comma, or end like 'x2'"
    )
  })
}
