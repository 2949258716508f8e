// How fast a circle may go, and whom it meets.
import server/scenarios { CommandResult }
import ../main { refusal }
import ./dance_file { DanceFile }

with scenarios

fn corners_circling(steps: Str, bars: Int) -> DanceFile {
  DanceFile {
    tune: "A: {bars} bars",
    phrases: """
      A: together:
        first corners: {steps}, whole round the set clockwise
        others stand
      """,
  }
}

test "a circle can't get past those in its way by going too fast" {
  expect corners_circling("double x2", 2).run("check") == CommandResult {
    exit_code: 1,
    stdout: """
      D: 4 problems
        bar 1, beat 1 (A): No. 1 and No. 2 are on one spot (lines 6 and 7)
        bar 1, beat 1 (A): No. 5 and No. 6 are on one spot (lines 6 and 7)
        bar 2, beat 1 (A): No. 1 and No. 5 are on one spot (lines 6 and 7)
        bar 2, beat 1 (A): No. 2 and No. 6 are on one spot (lines 6 and 7)

      """,
  }

  expect corners_circling("double", 1).run("check") == refusal(
    "line 6: an eighth of a circle in a beat is the most, so this one needs 8 beats, and has 4"
  )
}
