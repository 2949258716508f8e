import ./figures
import ./helpers { danced, first_dance, last_pose }
import ./samples { Sample }

test "phrases are numbered, and bars count through the dance" {
  passages = danced(["B: stand", "Slow: stand", "A: stand", "B: stand", "Slow: stand"])
  expect passages.map(passage => "{passage.label} at {passage.first_bar}")
    == ["B1 at 1", "Slow 1 at 3", "A at 5", "B2 at 6", "Slow 2 at 8"]
  expect passages[1].time_of(4) == Time { bar: 4, beat: 2 }
}

test "place, facing and free foot carry over from where the music cut a figure off" {
  passages = danced(["A: double x2, up 2, half turn right", "A: stand"])
  at = floor.Point { x: -100, y: 100 }
  expect passages[1].frames[0].action(3).before
    == Pose { at, exact: at.in_grains(), bearing: Bearing { nearest: :right }, free: :right }
}

expect danced(["A: double, up 9999"]) fails Mistake {
  line: 3,
  message: "this takes No. 1 over 10000 paces from the set",
}

test "eight eighths of a circle end at home, where facing home changes nothing" {
  round = "B: 8 times: wave, eighth round {each("set", "partner")} clockwise"
  pose = last_pose([round, "A: double, facing home"], 1)
  expect pose.at == home(1) and pose.bearing == Bearing { nearest: :up }
}

test "a pace out along a diagonal and two half paces back end on the centre line" {
  lines = [
    "A:",
    "  wave, to centre, eighth turn right",
    "  wave, forward 1",
    "  twice: wave, back 0.5",
    "A: double, in 1",
  ]

  expect last_pose(lines, 3).at == home(4)
}

test "the second A isn't labelled like a phrase that's called A2" {
  expect danced(["A: stand", "A: stand", "A2: stand"]).map(passage => passage.label)
    == ["A #1", "A #2", "A2"]
}

const phrase_names: List<Text> = ["A", "A1", "a2", "A 2", "A1 2", "B", "Slow", "SLOW 1", "Slow 2"]

test "a label picks out one playing, and is no other phrase's name" (choices: List<u8>) {
  names = choices.map(choice => phrase_names[Int(choice) % phrase_names.size])
  sections = names.map(name => Section {
    phrase: Phrase { name, bars: 1, beats_per_bar: 4 },
    part: figures.Part { line: 1, form: :sequence([]) },
  })

  found = labels(sections).map(label => label.lower_ascii())
  expect Set.of(found).size == names.size
  for index, label in found {
    expect label.starts_with(names[index].lower_ascii())
    expect names.all(name => name == names[index] or name.lower_ascii() != label)
  }
}

test "a dance can't hold the longest figure again and again" {
  expect danced(List.filled(20, "A: stand x100000"[..])) fails Mistake { line: 13, .. }
}

fn digits(numbers: Numbers) -> Text { everyone.map(dancer => "{numbers.held_by(dancer)}").join("") }

test "a 'renumber' takes effect just as the music ends, but no later" {
  (wait, held) = each((1, "241635"), (2, "241635"), (3, "123456"))
  passages = danced(["A:", "  move on", "  stand x{wait}", "  renumber", "  stand", "A: double"])
  expect digits(passages[0].frames[2].numbers) == "123456"
  expect passages[1].frames.all(frame => digits(frame.numbers) == held)
}

test "directions go by the number that's held" {
  // No. 2 is dancing as 4, and No. 5 as her partner.
  (directions, x, y) = each(
    ("to home", 100, 0),
    ("to opposite", -100, 0),
    ("to partner", -100, 50),
    ("half round partner clockwise", -100, 50),
    ("to place 2", 100, 200),
  )

  lines = ["B:", "  move on", "  renumber", "  single, up 0.5", "  4: double, {directions}"]
  expect last_pose(lines, 2).at == floor.Point { x, y }
}

test "on the centre line, 'in' goes by the number that's held" {
  lines = ["B:", "  move on", "  renumber", "  2: single, to centre", "  2: single, in 1"]
  expect last_pose(lines, 1).at == home(3)
}

// The first phrase leaves the set as it began, but with the dancers in any order.
test "after renumbering, each dancer does just what her number's first holder would have" (
  sample: Sample,
  keys: [u8; 6],
) {
  places = everyone.sorted_by(dancer => keys[dancer - 1])
  var shuffle = " Shuffle:\n  together:\n"
  for index, place in places { shuffle.add("   {index + 1}: leap, to place {place}\n") }
  source = sample.file()
    .replace("tune T:\n", "step leap: jump\ntune T:\n Shuffle: 1 bar of 1 beat\n")
    .replace(" tune: T\n", " tune: T\n{shuffle}  renumber\n")

  shuffled = first_dance(source, side: 1)[1..]
  for phrase, passage in sample.passages() {
    for beat, frame in passage.frames {
      other = shuffled[phrase].frames[beat]
      for index, place in places {
        expect other.actions[index] == frame.action(place)
        expect other.numbers.held_by(index + 1) == frame.numbers.held_by(place)
      }
    }
  }
}
