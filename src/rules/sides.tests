// A side's own names, lead and steps.
import server/scenarios { CommandResult }
import ../main { refusal }
import ./dance_file { DanceFile }

with scenarios

test "the table has a side's own names, lead and steps" {
  file = DanceFile {
    definitions: "step single: step hop",
    tune: "A: 3 bars of 2 beats",
    phrases: """
      A: partners mirror:
        single x2, facing out, forward 1
        single, to home
      """,
    sides: """
      side Upper Vale:
      side Nether Vale:
        dancers: Ann, Bea, Cat, Dot, Eve, Fay
        lead: right
        step single: caper hold
      """,
  }

  expect file.run("beats --side 'nether vale' --from 2 --to 2") == CommandResult {
    stdout: """
      D (Nether Vale): beat by beat
      =============================

      A: single, single (mirrored)
      bar.beat  dancer   step    feet     free   facing  place
      2.1       Ann (1)  single  caper-L  right  out     out 0.75 from home
                Bea (2)  single  caper-R  left   out     out 0.75 from home
                Cat (3)  single  caper-L  right  out     out 0.75 from home
                Dot (4)  single  caper-R  left   out     out 0.75 from home
                Eve (5)  single  caper-L  right  out     out 0.75 from home
                Fay (6)  single  caper-R  left   out     out 0.75 from home
      2.2       Ann (1)  single  -        right  out     out 1 from home
                Bea (2)  single  -        left   out     out 1 from home
                Cat (3)  single  -        right  out     out 1 from home
                Dot (4)  single  -        left   out     out 1 from home
                Eve (5)  single  -        right  out     out 1 from home
                Fay (6)  single  -        left   out     out 1 from home

      D (Nether Vale): no problems

      """,
  }
}

test "a side with no lines dances the shared way" {
  file = DanceFile {
    definitions: "step walk: step",
    tune: "A: 1 bar",
    phrases: "A: walk x4",
    sides: """
      side Upper Vale:
      side Nether Vale: lead: right
      """,
  }

  expect file.run("check") == CommandResult {
    stdout: """
      D (Upper Vale): no problems
      D (Nether Vale): no problems

      """,
  }
}

test "a side's own steps may replace shared ones, or be named by a dance or a figure" {
  file = DanceFile {
    definitions: """
      step spare: jump
      figure salute: double
      """,
    tune: "A: 2 bars",
    phrases: """
      A:
        salute
        finish
      """,
    sides: """
      side Vale:
        step spare: jump hold
        step single: step hop
        figure salute: single x2
        step finish: together hold jump hold
      """,
  }

  expect file.run("check") == CommandResult { stdout: "D (Vale): no problems\n" }
}

test "a side's misspelled step is refused" {
  file = DanceFile {
    tune: "A: 1 bar",
    phrases: "A: double",
    sides: """
      side Vale:
        step dubble: step hop step hop
      """,
  }

  expect file.run("check") == refusal(
    "line 7: for Vale, 'dubble' replaces no shared step or figure, and no dance or figure names it"
  )
}
