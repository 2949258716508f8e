import ./helpers { danced }

fn problems_in(lines: [Str]) -> List<Text> { describe_all(danced(lines), Side {}) }

test "an overrun is flagged where the music runs out, and the next phrase begins on time" {
  expect problems_in(["A: double", "Slow:", "  single", "  double x2", "A: double"]) == [
    "bar 3, beat 3 (Slow): the phrase is overrun by 4 beats, cutting off double: 10 are written, and the music has 6 (line 4)",
  ]
}

test "a figure doesn't overrun by a part that's left out" {
  expect problems_in(["A: tops: uneven"])
    == ["bar 1, beat 1 (A): No. 3, No. 4, No. 5 and No. 6 have no instruction for 4 beats (line 3)"]
}

test "a figure that ends early leaves everyone without an instruction" {
  expect problems_in(["B: single x3"])
    == ["bar 2, beat 3 (B): all six have no instruction for 2 beats (line 3)"]
}

test "dancers share a message only if their gaps are the same" {
  expect problems_in(["B:", "  ends: single", "  ends and 3: single", "  single", "  ends: single"])
    == [
      "bar 1, beat 1 (B): No. 3 has no instruction for 2 beats (line 3)",
      "bar 1, beat 1 (B): No. 4 has no instruction for 4 beats (line 3)",
      "bar 2, beat 3 (B): No. 3 and No. 4 have no instruction for 2 beats (line 3)",
    ]
}

test "roles that overlap give someone two instructions" {
  expect problems_in([
    "A: together:",
    "  tops: double",
    "  first corners: single",
    "  others stand",
  ])
    == [
      "bar 1, beat 1 (A): No. 1 has 2 instructions at once for 2 beats (lines 4 and 5)",
      "bar 1, beat 3 (A): No. 6 has no instruction for 2 beats (line 3)",
    ]
}

test "wrong feet on two lines in a row are two problems" {
  expect problems_in(["A:", "  stamp x3", "  stamp"]) == [
    "bar 1, beat 2 (A): all six have the right foot free, and can't step on the left (line 4)",
    "bar 1, beat 4 (A): all six have the right foot free, and can't step on the left (line 5)",
  ]
}

test "a step onto the standing foot is flagged, even across a phrase's end" {
  expect problems_in(["A: partners mirror: double", "A:", "  stamp", "  stand x3"]) == [
    "bar 2, beat 1 (A2): No. 1, No. 3 and No. 5 have the right foot free, and can't step on the left (line 5)",
  ]
}

test "dancers can't pass through each other between two beats" {
  expect problems_in([
    "A:",
    "  stand x3",
    "  together:",
    "    tops: stamp, to partner",
    "    others stand",
  ]) == ["bar 1, beat 4 (A): No. 1 and No. 2 are on one spot (line 6)"]
}

test "a dancer can't dance through someone who's standing" {
  expect problems_in(["B: together:", "  1: double x2, down 4", "  others stand"]) == [
    "bar 1, beat 4 (B): No. 1 and No. 3 are on one spot (lines 4 and 5)",
    "bar 2, beat 4 (B): No. 1 and No. 5 are on one spot (lines 4 and 5)",
  ]
}

test "crossing corners clear both each other and the middles" {
  crossing =
    "  first corners: double x2, facing opposite, to opposite, passing {each("left", "right")}"
  expect problems_in(["B: together:", crossing, "  others stand"]) == []
}

test "dancers who part and meet again on the next beat are told of both meetings" {
  expect problems_in([
    "A: together:",
    "  tops:",
    "    stamp, to partner",
    "    mirrored: stamp, to home",
    "    stand x2",
    "  others stand",
  ])
    == [
      "bar 1, beat 1 (A): No. 1 and No. 2 are on one spot (line 5)",
      "bar 1, beat 2 (A): No. 1 and No. 2 are on one spot (line 6)",
    ]
}

test "dancers who stay on one spot are told once in each phrase" {
  expect problems_in(["A: together:", "  1: double, to place 3", "  others stand", "B: double x2"])
    == [
      "bar 1, beat 4 (A): No. 1 and No. 3 are on one spot (lines 4 and 5)",
      "bar 2, beat 1 (B): No. 1 and No. 3 are on one spot (line 6)",
    ]
}

test "dancers who keep going round the set don't spiral into each other" {
  expect problems_in(List.filled(14, "B: 8 times: wave, eighth round the set clockwise"[..])) == []
}

test "a person's problem that lasts through a 'renumber' is one message" {
  swap = "A: double, facing partner, to partner, passing right"
  expect problems_in([swap, "A:", "  ends and 3: single", "  renumber", "  ends and 4: single"])
    == ["bar 2, beat 1 (A2): No. 4 has no instruction for 4 beats (line 4)"]

  // A number's problem is two, if the number changes hands.
  expect problems_in([swap, "A: twice:", "  ends and 3: single", "  renumber"]) == [
    "bar 2, beat 1 (A2): No. 4 has no instruction for 2 beats (line 4)",
    "bar 2, beat 3 (A2): No. 3 as 4 has no instruction for 2 beats (line 4)",
  ]
}

test "each 'renumber' that can't be done has its own message, even on one beat and line" {
  found = problems_in(["A: double, up 1", "A: 4 times:", "  renumber", "  stand"])
  expect found == [1, 1, 2, 3].map(beat => {
    "bar 2, beat {beat} (A2): can't renumber, as nobody is at places 1, 2, 3, 4, 5 and 6 (line 5)"
  })
}

test "a 'renumber' that can't be done follows its beat's other problems, except an overrun" {
  expect problems_in(["A:", "  stand x3", "  1: stamp, to place 3", "  renumber", "  stand"]) == [
    "bar 1, beat 4 (A): No. 2, No. 3, No. 4, No. 5 and No. 6 have no instruction for 1 beat (line 3)",
    "bar 1, beat 4 (A): No. 1 and No. 3 are on one spot (lines 3 and 5)",
    "bar 1, beat 4 (A): can't renumber, as nobody is at place 1 (line 6)",
    "bar 1, beat 4 (A): the phrase is overrun by 1 beat, cutting off stand: 5 are written, and the music has 4 (line 3)",
  ]
}

test "'renumber' goes by places as they're printed" {
  // Each of these ends under half a pace from home, but the first is printed as up 0.5.
  (paces, problems) = each(("1.49", 1), ("1.48", 0))
  found = problems_in(["A: double x3, up {paces}", "A: renumber"])
  expect found.count(line => line.contains("can't renumber")) == problems
}
