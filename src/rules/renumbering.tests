// Where `renumber` may go, what it does, and how the pages and problems show it.
import server/scenarios { CommandResult, run_command, write_file }
import ../crib
import ../helpers { danced }
import ../main { refusal, vale, with_tool }
import ./dance_file { DanceFile }

with scenarios

const cross = """
  figure cross:
    together:
      first corners: double x2, facing opposite, to opposite, passing right
      others stand
    renumber
  """

test "a figure that renumbers can't be given to a role, even in a spare figure" {
  file = DanceFile {
    definitions: "{cross}\nfigure spare: first corners: cross",
    tune: "A: 2 bars",
    phrases: "A: cross",
  }

  expect file.run("check") == refusal(
    "line 6: 'renumber' is for the whole set, so it can't be inside a role's block (line 7)"
  )
}

test "a crib sheet follows a corner across the set and back" {
  file = DanceFile {
    definitions: cross,
    tune: "A: 2 bars",
    phrases: """
      A: cross
      A:
        double, facing up, forward 1
        double, to home
      A: cross
      """,
  }

  expect file.run("crib --dancer 1") == CommandResult {
    stdout: """
      D: crib sheet for No. 1
      =======================
        bar.beat  dance                                                   feet       ending

      A1: cross
        1.1       double x2, facing opposite, to opposite, passing right  L R L hop
        2.1                                                               R L R hop  place 6, facing down and out, left free
                  now dancing as 6

      A2: double
        3.1       double, facing up, forward 1                            L R L hop  up 1 from home, facing up, right free
        4.1       double, to home                                         R L R hop  home, facing up, left free

      A3: cross
        5.1       double x2, facing opposite, to opposite, passing right  L R L hop
        6.1                                                               R L R hop  place 1, facing up and out, left free
                  now dancing as 1

      D: no problems

      """,
  }
}

test "a mirror and a repeat renumber the second corners" {
  file = DanceFile { definitions: cross, tune: "A: 4 bars", phrases: "A: mirrored: cross x2" }

  expect file.run("crib --dancer 2") == CommandResult {
    stdout: """
      D: crib sheet for No. 2
      =======================
        bar.beat  dance                                                  feet       ending

      A: cross (mirrored)
        1.1       double x2, facing opposite, to opposite, passing left  R L R hop
        2.1                                                              L R L hop  place 5, facing down and out, right free
                  now dancing as 5
        3.1       double x2, facing opposite, to opposite, passing left  R L R hop
        4.1                                                              L R L hop  place 2, facing up and out, right free
                  now dancing as 2

      D: no problems

      """,
  }
}

test "a new number follows the heading, or the move before and its notes" {
  passages = danced([
    "A: twice: move on",
    "A:",
    "  renumber",
    "  together:",
    "    1: single, to opposite",
    "    2, middles and bottoms: wave x2, to opposite",
    "  renumber",
    "  stand x2",
  ])

  expect crib.write(passages, 1).ends_with("""
    A2: wave
                now dancing as 2
      2.1       wave x2, to opposite  - -    place 5, facing up, left free
                  "hankies"
                now dancing as 5
      2.3       stand for 2 beats     .      home, facing up

    """)
}

test "the table goes by the number that's held on each beat" {
  file = DanceFile {
    definitions: """
      step walk: step
      figure move on:
        together:
          1: walk, to place 2
          2: walk, to place 4
          3: walk, to place 1
          4: walk, to place 6
          5: walk, to place 3
          6: walk, to place 5
        renumber
        together:
          tops: walk, facing partner, forward 0.5
          others stand
      """,
    tune: "A: 1 bar of 2 beats",
    phrases: "A: move on",
  }

  expect file.run("beats") == CommandResult {
    stdout: """
      D: beat by beat
      ===============

      A: move on
      bar.beat  dancer      step   feet  free    facing  place
      1.1       No. 1       walk   L     right   up      place 2
                No. 2       walk   L     right   up      place 4
                No. 3       walk   L     right   up      place 1
                No. 4       walk   L     right   up      place 6
                No. 5       walk   L     right   up      place 3
                No. 6       walk   L     right   up      place 5
      1.2       No. 1 as 2  walk   R     left    in      in 0.5 from home
                No. 2 as 4  stand  .     either  up      home
                No. 3 as 1  walk   R     left    in      in 0.5 from home
                No. 4 as 6  stand  .     either  up      home
                No. 5 as 3  stand  .     either  up      home
                No. 6 as 5  stand  .     either  up      home

      D: no problems

      """,
  }
}

test "a problem names the person, and the number that she holds" {
  file = DanceFile {
    definitions: """
      step off left: left right left hop
      step off right: right left right hop
      """,
    tune: "A: 2 bars",
    phrases: """
      A:
        together:
          1: off left, facing partner, to partner, passing right
          2: off right, facing partner, to partner, passing right
          others stand
        renumber
        together:
          1: off left, to place 3
          2: off left
          others stand
      """,
    sides: """
      side Vale:
        dancers: Ann, Bea, Cat, Dot, Eve, Fay
      """,
  }

  expect file.run("check") == CommandResult {
    exit_code: 1,
    stdout: """
      D (Vale): 2 problems
        bar 2, beat 1 (A): Ann (1) as 2 has the right foot free, and can't step on the left (line 15)
        bar 2, beat 4 (A): Bea (2) as 1 and Cat (3) are on one spot (lines 14 and 16)

      """,
  }
}

test "a 'renumber' that's cut off does nothing" {
  file = DanceFile {
    definitions: cross,
    tune: "A: 2 bars",
    phrases: """
      A: cross
      A:
        double x2, facing partner, to partner, passing right
        double
        renumber
      A: tops, middles and 5: double x2
      """,
  }

  expect file.run("check") == CommandResult {
    exit_code: 1,
    stdout: """
      D: 2 problems
        bar 4, beat 4 (A2): the phrase is overrun by 4 beats, cutting off double: 12 are written, and the music has 8 (line 11)
        bar 5, beat 1 (A3): No. 1 as 6 has no instruction for 8 beats (line 15)

      """,
  }
}

test "a 'renumber' that can't be done is flagged once in each phrase that tries it" {
  file = DanceFile {
    tune: "A: 1 bar",
    phrases: """
      A:
        together:
          tops: double, up 0.5
          middles and bottoms: double, up 0.49
        renumber
        renumber
      A:
        renumber
        double, to home
        renumber
      """,
  }

  expect file.run("check") == CommandResult {
    exit_code: 1,
    stdout: """
      D: 2 problems
        bar 1, beat 4 (A1): can't renumber, as nobody is at places 1 and 2 (line 9)
        bar 2, beat 1 (A2): can't renumber, as nobody is at places 1 and 2 (line 12)

      """,
  }
}

test "if one place is empty, nobody's number changes" {
  file = DanceFile {
    tune: "A: 2 bars",
    phrases: """
      A:
        together:
          tops: double, facing partner, to partner, passing right
          5: double, down 1
          others stand
        renumber
        2, middles and bottoms: double
      """,
  }

  expect file.run("check") == CommandResult {
    exit_code: 1,
    stdout: """
      D: 2 problems
        bar 1, beat 4 (A): can't renumber, as nobody is at place 5 (line 10)
        bar 2, beat 1 (A): No. 1 has no instruction for 4 beats (line 5)

      """,
  }
}

test "the sample's corners change numbers in each chorus, and would collide if they didn't" {
  with_tool(() => {
    sheet = run_command("crib vale --dance 'Changing Corners' --dancer Bea").stdout
    expect sheet.lines().filter_map(line => line.trim().strip_prefix("now dancing as "))
      == ["5", "2", "5", "2"]

    write_file("x", vale.replace("  renumber\n", ""))
    expect run_command("check x").stdout.contains("are on one spot")
  })
}
