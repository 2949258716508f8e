// Where a dancer goes once she has faced a place.
import server/scenarios { CommandResult }
import ./dance_file { DanceFile }

with scenarios

test "a corner who faces her opposite and goes forward gets there" {
  file = DanceFile {
    tune: "A: 2 bars",
    phrases: """
      A: together:
        first corners: double x2, facing opposite, forward 4.47, passing right
        others stand
      """,
  }

  expect file.run("crib --dancer 1") == CommandResult {
    stdout: """
      D: crib sheet for No. 1
      =======================
        bar.beat  dance                                                    feet       ending

      A: double
        1.1       double x2, facing opposite, forward 4.47, passing right  L R L hop
        2.1                                                                R L R hop  place 6, facing down and out, left free

      D: no problems

      """,
  }
}

test "corners who face the centre and go forward meet there" {
  file = DanceFile {
    tune: "A: 2 bars",
    phrases: """
      A: together:
        first corners: double x2, facing centre, forward 2.2
        others stand
      """,
  }

  expect file.run("check") == CommandResult {
    exit_code: 1,
    stdout: """
      D: 1 problem
        bar 2, beat 4 (A): No. 1 and No. 6 are on one spot (line 6)

      """,
  }
}

test "a dancer keeps the way that she really faces, and turns from it" {
  file = DanceFile {
    tune: "A: 5 bars",
    phrases: """
      A: mirrored: together:
        1:
          double, facing opposite, forward 1
          double, back 1, quarter turn right
          double, forward 1
          double, left 1
          double, facing up, forward 1
        others stand
      """,
  }

  expect file.run("crib --dancer 2") == CommandResult {
    stdout: """
      D: crib sheet for No. 2
      =======================
        bar.beat  dance                               feet       ending

      A: double (mirrored)
        1.1       double, facing opposite, forward 1  R L R hop  down 0.89 and in 0.45 from home, facing down and in, left free
        2.1       double, back 1, quarter turn left   L R L hop  home, facing down and out, right free
        3.1       double, forward 1                   R L R hop  down 0.45 and out 0.89 from home, facing down and out, left free
        4.1       double, right 1                     L R L hop  down 1.34 and out 0.45 from home, facing down and out, right free
        5.1       double, facing up, forward 1        R L R hop  down 0.34 and out 0.45 from home, facing up, left free

      D: no problems

      """,
  }
}
