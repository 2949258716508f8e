// What a role's block, or `partners mirror`, keeps of a figure.
import server/scenarios { CommandResult }
import ../main { refusal }
import ./dance_file { DanceFile }

with scenarios

test "a role can't be given a figure that it has no part in" {
  file = DanceFile {
    definitions: "figure salute: bottoms: double",
    tune: "A: 1 bar",
    phrases: """
      A: together:
        tops: salute
        others stand
      """,
  }

  expect file.run("check")
    == refusal("line 7: 'salute' has a part for nobody here, in a block that's for 1, 2")
}

test "a role's part fits its phrase, though the rest of its figure wouldn't" {
  file = DanceFile {
    definitions: """
      figure f: together:
        tops: double
        middles and bottoms: double x2
      """,
    tune: "A: 1 bar",
    phrases: """
      A: together:
        tops: f
        others stand
      """,
  }

  expect file.run("check") == CommandResult { stdout: "D: no problems\n" }
}

test "what follows 'partners mirror' begins when the odds' parts end" {
  file = DanceFile {
    definitions: """
      figure g: together:
        odds: double
        evens: double x2
      """,
    tune: "A: 2 bars",
    phrases: """
      A:
        partners mirror: g
        double x2
      """,
  }

  expect file.run("check") == CommandResult {
    exit_code: 1,
    stdout: """
      D: 1 problem
        bar 2, beat 4 (A): the phrase is overrun by 4 beats, cutting off double: 12 are written, and the music has 8 (line 8)

      """,
  }
}
