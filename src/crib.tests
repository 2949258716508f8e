import ./helpers { danced }

test "partners who mirror each other get opposite feet, turns and notes" {
  passages =
    danced(["B: partners mirror: double x2, up 1, left 0.5, quarter turn left \"left hand\""])
  expect write(passages, 3) == """
      bar.beat  dance                                         feet       ending

    B: double
      1.1       double x2, left 0.5, up 1, quarter turn left  L R L hop
      2.1         "left hand"                                 R L R hop  up 1 and out 0.5 from home, facing out, left free

    """
  expect write(passages, 4) == """
      bar.beat  dance                                           feet       ending

    B: double (mirrored)
      1.1       double x2, right 0.5, up 1, quarter turn right  R L R hop
      2.1         "right hand"                                  L R L hop  up 1 and out 0.5 from home, facing out, right free

    """
}

test "a wait's length is in whole bars, and then beats" {
  expect [1, 3, 4, 6, 9, 4800].map(beats => describe_length(beats, 4))
    == ["1 beat", "3 beats", "1 bar", "1 bar and 2 beats", "2 bars and 1 beat", "1,200 bars"]
  expect describe_length(3, 1) == "3 bars"
  expect describe_length(3500, 2000) == "1 bar and 1,500 beats"
}
