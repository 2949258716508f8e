// Which bars `diagram` and `beats` show.
import server/scenarios { CommandResult, run_command }
import ../main { refusal, with_tool }
import ./dance_file { DanceFile }

with scenarios

test "a range of bars is checked" {
  command = each("diagram", "beats")
  with_tool(() => {
    expect run_command("{command} vale --from 3 --to 2")
      == refusal("--from is after --to (see --help)")
    expect run_command("{command} vale --from 17").stdout.count("The dance ends before these bars.")
      == 2
  })
}

test "--from, --to and --every choose the beats that are shown" {
  command = each("diagram --every beat", "beats")
  with_tool(() => {
    shown = run_command("{command} muddle --from 2 --to 2").stdout
    expect ["1.4", "2.1", "2.2", "2.3", "2.4", "3.1"].filter(time => shown.contains("{time} "))
      == ["2.1", "2.2", "2.3", "2.4"]
  })
}

test "a diagram that begins partway through starts from how the set then stood" {
  file = DanceFile {
    tune: "A: 2 bars",
    phrases: """
      A:
        double, facing in
        together:
          1: double, facing up, forward 1
          others stand
      """,
  }

  expect file.run("diagram --from 2") == CommandResult {
    stdout: """
      D: diagrams
      ===========
      The music is at the top. 1↑ is a dancer and their facing, + an empty place, and · the
      path since the last picture. Each picture is of the end of its bar.beat.

      A: double
      ┌ start ─────┐ ┌ 2.4 ───────┐
      │            │ │ 1↑         │
      │            │ │ ·          │
      │ 1→      2← │ │ +       2← │
      │            │ │            │
      │            │ │            │
      │            │ │            │
      │ 3→      4← │ │ 3→      4← │
      │            │ │            │
      │            │ │            │
      │            │ │            │
      │ 5→      6← │ │ 5→      6← │
      └────────────┘ └────────────┘

      D: no problems

      """,
  }
}

test "a range of bars may begin after the dance ends" {
  file = DanceFile { tune: "A: 1 bar", phrases: "A: double" }

  expect file.run("beats --from 2") == CommandResult {
    stdout: """
      D: beat by beat
      ===============

      The dance ends before these bars.

      D: no problems

      """,
  }
}
