// How a crib sheet shows a dancer's standing.
import server/scenarios { CommandResult }
import ../crib
import ../helpers { danced }
import ./dance_file { DanceFile }

with scenarios

test "a wait is one row, whichever figures it comes from" {
  file = DanceFile {
    definitions: """
      figure over: double x2, facing opposite, to opposite, passing right
      figure firsts: together:
        first corners: over
        others stand
      figure thirds: together:
        middles: over
        others stand
      """,
    tune: "B: 6 bars",
    phrases: """
      B:
        firsts
        mirrored: firsts
        thirds
      """,
  }

  expect file.run("crib --dancer 1") == CommandResult {
    stdout: """
      D: crib sheet for No. 1
      =======================
        bar.beat  dance                                                   feet       ending

      B: firsts, firsts (mirrored), thirds
        1.1       double x2, facing opposite, to opposite, passing right  L R L hop
        2.1                                                               R L R hop  place 6, facing down and out, left free
        3.1       stand for 4 bars                                        .          place 6, facing down and out

      D: no problems

      """,
  }

  expect file.run("crib --dancer 2") == CommandResult {
    stdout: """
      D: crib sheet for No. 2
      =======================
        bar.beat  dance                                                  feet       ending

      B: firsts, firsts (mirrored), thirds
        1.1       stand for 2 bars                                       .          home, facing up
        3.1       double x2, facing opposite, to opposite, passing left  R L R hop
        4.1                                                              L R L hop  place 5, facing down and out, right free
        5.1       stand for 2 bars                                       .          place 5, facing down and out

      D: no problems

      """,
  }
}

test "a wait is counted in bars from its own first beat" {
  file = DanceFile {
    definitions: "step spring: jump",
    tune: "A: 5 bars",
    phrases: """
      A:
        stand
        spring
        stand x4
        spring
        3 times: stand
        spring
        stand x4
        stand x5
      """,
  }

  expect file.run("crib --dancer 3") == CommandResult {
    stdout: """
      D: crib sheet for No. 3
      =======================
        bar.beat  dance                        feet  ending

      A: spring
        1.1       stand for 1 beat             .     home, facing up
        1.2       spring                       jump  home, facing up
        1.3       stand for 1 bar              .     home, facing up
        2.3       spring                       jump  home, facing up
        2.4       stand for 3 beats            .     home, facing up
        3.3       spring                       jump  home, facing up
        3.4       stand for 2 bars and 1 beat  .     home, facing up

      D: no problems

      """,
  }
}

test "each phrase has its own wait, in its own metre" {
  file = DanceFile {
    definitions: "step spring: jump",
    tune: "\nA: 2 bars\nSlows: 3 bars of 3 beats",
    phrases: """
      A:
        spring x2
        stand x6
      Slows:
        stand x6
        spring x3
      """,
  }

  expect file.run("crib --dancer 6") == CommandResult {
    stdout: """
      D: crib sheet for No. 6
      =======================
        bar.beat  dance                        feet            ending

      A: spring
        1.1       spring x2                    jump jump       home, facing up
        1.3       stand for 1 bar and 2 beats  .               home, facing up

      Slows: spring
        3.1       stand for 2 bars             .               home, facing up
        5.1       spring x3                    jump jump jump  home, facing up

      D: no problems

      """,
  }
}

test "a long wait has a comma in its thousands" {
  file = DanceFile { tune: "A: 1200 bars", phrases: "A: 1600 times: stand x3" }

  expect file.run("crib --dancer 5") == CommandResult {
    stdout: """
      D: crib sheet for No. 5
      =======================
        bar.beat  dance                 feet  ending

      A: stand
        1.1       stand for 1,200 bars  .     home, facing up

      D: no problems

      """,
  }
}

test "the teacher's own step keeps its rows, even if it stands" {
  file = DanceFile {
    definitions: """
      step salute: stand stand stand stand
      step close: step stand
      """,
    tune: "A: 3 bars",
    phrases: """
      A:
        stand x2
        salute
        stand
        close
        stand x3
      """,
    sides: """
      side Vale:
        dancers: Ann, Bea, Cat, Dot, Eve, Fay
        lead: right
      """,
  }

  expect file.run("crib --dancer Dot") == CommandResult {
    stdout: """
      D (Vale): crib sheet for Dot (4)
      ================================
        bar.beat  dance              feet  ending

      A: salute, close
        1.1       stand for 2 beats  .     home, facing up
        1.3       salute             . .
        2.1                          . .   home, facing up
        2.3       stand for 1 beat   .     home, facing up
        2.4       close              R
        3.1                          .     home, facing up
        3.2       stand for 3 beats  .     home, facing up

      D (Vale): no problems

      """,
  }
}

test "a 'stand' with a direction or a note keeps its own rows, between waits" {
  passages = danced([
    "B:",
    "  stand",
    "  Stand x1",
    "  stand x2, whole turn left",
    "  stand",
    "  stand \"shout\"",
    "  stand, facing in",
    "  mirrored: stand",
  ])

  expect crib.write(passages, 1).ends_with("""
    B: stand
      1.1       stand for 2 beats          .     home, facing up
      1.3       stand x2, whole turn left  . .   home, facing up
      2.1       stand for 1 beat           .     home, facing up
      2.2       stand                      .     home, facing up
                  "shout"
      2.3       stand, facing in           .     home, facing in
      2.4       stand for 1 beat           .     home, facing in

    """)
}

test "a wait is split by a 'renumber' only if her number changes" {
  passages = danced(["A: tops: double, to partner", "A:", "  stand", "  renumber", "  stand x3"])
  expect crib.write(passages, 1).ends_with("""
    A2: stand
      2.1       stand for 1 beat    .          place 2, facing up
                now dancing as 2
      2.2       stand for 3 beats   .          home, facing up

    """)
  expect crib.write(passages, 3)
    .ends_with("A2: stand\n  2.1       stand for 1 bar           .        home, facing up\n")
}

test "a wait hides neither a gap in her instructions nor an overrun" {
  expect crib.write(danced(["B:", "  stand", "  tops: single", "  stand", "  stand x9"]), 3)
    .ends_with("""
      B: stand
        1.1       stand for 1 beat                      .     home, facing up
        1.2       stand (see the problems)              . .   home, facing up
        1.4       stand for 1 bar and 1 beat (cut off)  .     home, facing up

      """)
}

test "a problem during a wait has its own bar, beat and line" {
  file = DanceFile {
    tune: "A: 3 bars",
    phrases: """
      A:
        stand x4
        together:
          1:
            double, to place 3
            double, to home
          others stand
      """,
  }

  expect file.run("crib --dancer 3") == CommandResult {
    exit_code: 1,
    stdout: """
      D: crib sheet for No. 3
      =======================
        bar.beat  dance             feet  ending

      A: stand
        1.1       stand for 3 bars  .     home, facing up

      D: 1 problem
        bar 2, beat 4 (A): No. 1 and No. 3 are on one spot (lines 9 and 11)

      """,
  }
}

test "the table still has each beat of a wait" {
  file = DanceFile { tune: "A: 1 bar of 2 beats", phrases: "A: stand x2" }

  expect file.run("beats") == CommandResult {
    stdout: """
      D: beat by beat
      ===============

      A: stand
      bar.beat  dancer  step   feet  free    facing  place
      1.1       No. 1   stand  .     either  up      home
                No. 2   stand  .     either  up      home
                No. 3   stand  .     either  up      home
                No. 4   stand  .     either  up      home
                No. 5   stand  .     either  up      home
                No. 6   stand  .     either  up      home
      1.2       No. 1   stand  .     either  up      home
                No. 2   stand  .     either  up      home
                No. 3   stand  .     either  up      home
                No. 4   stand  .     either  up      home
                No. 5   stand  .     either  up      home
                No. 6   stand  .     either  up      home

      D: no problems

      """,
  }
}
