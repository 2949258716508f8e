import ./feet

fn walk(beats: Size) -> Score {
  footfalls = List.filled(beats, feet.Footfall.step)
  Score.of(Move { step: :defined("walk"), count: 1, footfalls, lead: :left }, 1)
}

// Lists each cue's dancer, lead foot, step and beats.
fn summary(score: Score) -> Text {
  score.cues
    .map(
      cue => "{cue.number} {cue.move.lead.name} {cue.move.step.spelled()} {cue.start}..{cue.end()}"
    )
    .join(", ")
}

test "in sequence, a part waits for the one before, even if it's another dancer's" {
  var score = walk(2).only([1])
  score.add_after(walk(3).only([4]))
  expect summary(score.repeated(2))
    == "1 left walk 0..2, 4 left walk 2..5, 1 left walk 5..7, 4 left walk 7..10"
}

test "together, the others stand for as long as the longest part" {
  var score = walk(2).only([1, 2, 3])
  score.add_alongside(walk(3).only([4, 5]))
  score.stand_others(1)
  expect summary(score.only([3, 5, 6])) == "3 left walk 0..2, 5 left walk 0..3, 6 left stand 0..3"
}

test "a mirror gives the first corners' part to the second corners, on the other foot" {
  expect summary(walk(2).only([1, 6]).mirrored()) == "2 right walk 0..2, 5 right walk 0..2"
}

test "partners mirror each other" {
  expect summary(walk(2).only([3, 4]).with_partners_mirroring())
    == "3 left walk 0..2, 4 right walk 0..2"
}
