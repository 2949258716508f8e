import ./helpers { danced }

test "partners who mirror each other get opposite feet, turns and notes" {
  passages =
    danced(["B: partners mirror: double x2, up 1, left 0.5, quarter turn left \"left hand\""])
  expect write(passages, 3) == """
      bar.beat  dance                                         feet       ending

    B: double
      1.1       double x2, left 0.5, up 1, quarter turn left  L R L hop
      2.1         "left hand"                                 R L R hop  up 1 and out 0.5 from home, facing out, left free

    """
  expect write(passages, 4) == """
      bar.beat  dance                                           feet       ending

    B: double (mirrored)
      1.1       double x2, right 0.5, up 1, quarter turn right  R L R hop
      2.1         "right hand"                                  L R L hop  up 1 and out 0.5 from home, facing out, right free

    """
}

test "a sheet accounts for every beat, even where there's a problem" {
  passages =
    danced(["Slow:", "  tops: single", "  single, facing opposite, to opposite", "  double"])
  expect write(passages, 5) == """
      bar.beat  dance                                 feet  ending

    Slow: single, double
      1.1       stand (see the problems)              . .   home, facing up
      1.3       single, facing opposite, to opposite  L
      2.1                                             hop   place 2, facing up and out, right free
      2.2       double (cut off)                      R L   place 2, facing up and out, right free

    """
}

test "every note has a row, even if the move has too few bars" {
  passages = danced(["A: wave x4 \"smile\""])
  expect write(passages, 1).ends_with("""
      1.1       wave x4      - - - -  home, facing up
                  "hankies"
                  "smile"

    """)
}

expect describe_place(1, Point { x: floor.reach, y: -floor.reach })
  == "down 10002 and in 10001 from home"

test "a mirrored note sends the dancer the other way, however that's spelled" {
  (note, expected) = each(
    ("circle anti-clockwise", "circle clockwise"),
    ("circle counterclockwise", "circle clockwise"),
    ("lean leftwards", "lean rightwards"),
  )

  expect write(danced(["A: mirrored: double \"{note}\""]), 1).lines().last()?.trim()
    == "\"{expected}\""
}

test "a new number follows the heading, or the move before and its notes" {
  passages = danced([
    "A: twice: move on",
    "A:",
    "  renumber",
    "  together:",
    "    1: single, to opposite",
    "    2, middles and bottoms: wave x2, to opposite",
    "  renumber",
    "  stand x2",
  ])

  expect write(passages, 1).ends_with("""
    A2: wave
                now dancing as 2
      2.1       wave x2, to opposite  - -    place 5, facing up, left free
                  "hankies"
                now dancing as 5
      2.3       stand x2              . .    home, facing up

    """)
}

test "a gap in someone's instructions is split only if her number changes in it" {
  passages = danced(["A: tops: double, to partner", "A:", "  6: single", "  renumber"])
  expect write(passages, 1).ends_with("""
    A2
      2.1       stand (see the problems)  . .        place 2, facing up
                now dancing as 2
      2.3       stand (see the problems)  . .        home, facing up

    """)
  expect write(passages, 3)
    .ends_with("A2\n  2.1       stand (see the problems)  . . . .  home, facing up\n")
}
