fn tidied(text: Str) -> Text {
  write(read(text.split(',').list(), 1)).join(", ") catch e { e.message }
}

test "directions may come in any order and case" {
  expect tidied("Half turn left, out .5 paces, passing left shoulders, back 10, facing the centre")
    == "facing centre, back 10, out 0.5, passing left, half turn left"
  expect read(["left 1.25", "up 2"], 1) == Manner { travel: :by(Shift { right: -125, up: 200 }) }
  expect read(["half round the set clockwise"], 1).travel
    == :round(:set, Turn { amount: :half, hand: :right })
}

test "what's written on a crib sheet reads back the same" (manner: Manner) {
  // A shift of nothing isn't written at all.
  meant = if manner.travel == :by(Shift {}) { Manner { ..manner, travel: none } } else { manner }
  written = write(manner)
  clauses = written.map(clause => clause[..])
  if meant.passing is none or meant.travel is some(:by(_) | :to(_)) {
    expect read(clauses, 1) == meant
  } else {
    expect read(clauses, 1) fails Mistake { line: 1, .. }
  }
}

test "a direction that isn't understood is refused" {
  text =
    each("", "sideways 2", "forward -1", "forward 1.234", "up .", "up 10001", "to place 7", "to")
  expect tidied(text) == "expected a direction such as {examples}, but found '{text}'"
}

test "two directions of one kind are refused" {
  (first, second) = each(("facing up", "facing in"), ("up 1", "down 1"), ("up 1", "to home"))
  expect tidied("{first}, {second}")
    == "'{second}' conflicts with an earlier direction on this line"
}
