// A crib sheet's headings, and its rows for beats that have a problem.
import server/scenarios { CommandResult }
import ../crib
import ../helpers { danced }
import ./dance_file { DanceFile }

with scenarios

test "a label that would be another phrase's name has a # in it" {
  file = DanceFile {
    tune: "\nA: 1 bar\nA2: 1 bar",
    phrases: """
      A: double
      A: stand x4
      A2: double
      """,
  }

  expect file.run("crib --dancer 6") == CommandResult {
    stdout: """
      D: crib sheet for No. 6
      =======================
        bar.beat  dance            feet       ending

      A #1: double
        1.1       double           L R L hop  home, facing up, right free

      A #2: stand
        2.1       stand for 1 bar  .          home, facing up

      A2: double
        3.1       double           L R L hop  home, facing up, right free

      D: no problems

      """,
  }
}

test "a sheet accounts for every beat, even where there's a problem" {
  passages =
    danced(["Slow:", "  tops: single", "  single, facing opposite, to opposite", "  double"])
  expect crib.write(passages, 5) == """
      bar.beat  dance                                 feet  ending

    Slow: single, double
      1.1       stand (see the problems)              . .   home, facing up
      1.3       single, facing opposite, to opposite  L
      2.1                                             hop   place 2, facing up and out, right free
      2.2       double (cut off)                      R L   place 2, facing up and out, right free

    """
}

test "an overlap's leftover beats are a gap on the sheet" {
  file = DanceFile {
    definitions: "step single: step hop",
    tune: "A: 2 bars",
    phrases: """
      A:
        together:
          tops: single
          first corners: double
          others stand
        double
      """,
  }

  expect file.run("crib --dancer 1") == CommandResult {
    exit_code: 1,
    stdout: """
      D: crib sheet for No. 1
      =======================
        bar.beat  dance                     feet       ending

      A: single, double
        1.1       single                    L hop      home, facing up, right free
        1.3       stand (see the problems)  . .        home, facing up
        2.1       double                    L R L hop  home, facing up, right free

      D: 2 problems
        bar 1, beat 1 (A): No. 1 has 2 instructions at once for 2 beats (lines 8 and 9)
        bar 1, beat 3 (A): No. 2 has no instruction for 2 beats (line 6)

      """,
  }
}

test "a gap in someone's instructions is split only if her number changes in it" {
  passages = danced(["A: tops: double, to partner", "A:", "  6: single", "  renumber"])
  expect crib.write(passages, 1).ends_with("""
    A2
      2.1       stand (see the problems)  . .        place 2, facing up
                now dancing as 2
      2.3       stand (see the problems)  . .        home, facing up

    """)
  expect crib.write(passages, 3)
    .ends_with("A2\n  2.1       stand (see the problems)  . . . .  home, facing up\n")
}
