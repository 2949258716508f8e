// Tries the rules on generated dances, from the text of a file to the text of its report.
import ./floor { Point }
import ./helpers { report_on }
import ./model { Beat }
import ./performance
import ./samples { Change, Figure, Line, Music, Role, Sample, Section, Team }

fn number_after(line: Str, marker: Str) -> Int {
  rest = line.cut_text(marker).1 else panic("no '{marker}' in '{line}'")
  rest[..rest.skip(0, ascii_set("0123456789"))].to_int() else panic("no number in '{line}'")
}

// `start` counts beats through the whole dance, from 0.
data Message { start: Int, who: List<Dancer>, text: Text }

fn messages(sample: Sample, beats: [Beat]) -> List<Message> {
  times = beats.map(each => "  bar {each.bar}, beat {each.beat} (P{each.phrase})")
  written = sample.report(:problems_only)
  written.text.lines()[1..].map(line => {
    (time, some(text)) = line.cut_text(": ") else panic("no time in '{line}'")
    Message {
      start: times.find(time) else panic("the dance has no such beat: {line}"),
      who: everyone.filter(
        dancer => text.contains("all six") or text.contains(sample.team.label(dancer))
      ),
      text,
    }
  })
}

fn expect_timing(sample: Sample) {
  beats = model.dance(sample)

  // Whoever isn't mentioned is taken to have one instruction.
  var counts = List.filled(beats.size, List.filled(6, 1)), overruns = List.filled(beats.size, 0)
  for message in messages(sample, beats) {
    text = message.text
    if text.contains("overrun") { overruns[message.start] += number_after(text, "overrun by ") }
    if not text.contains("instruction") { continue }

    verb = if message.who.size == 1 { " has " } else { " have " }
    count = if text.contains("no instruction") { 0 } else { number_after(text, verb) }
    for beat in message.start..message.start + number_after(text, " for ") {
      for dancer in message.who { counts[beat][dancer - 1] += count - 1 }
    }
  }

  expect overruns == beats.map(beat => beat.overrun)
  expect counts == beats.map(beat => beat.dancers.map(dancer => dancer.instructions))
}

test "timing problems match a plain count of instructions" (sample: Sample) {
  expect_timing(sample)
}

// Samples seldom leave out whoever finishes last. Here some dancers wait while others go on, and a
// role or a mirror then chooses among them.
test "timing matches when only some of an uneven figure is kept" (
  first: Line,
  extra: (Role, Line),
  is_repeated: Bool,
  next: Line?,
  music: Music,
  team: Team,
) {
  for choice in Role.all.map(role => Change.only(role)) + [Change.partners_mirror] {
    var changes: List<Change> = [:beside(extra.0, extra.1)]
    if is_repeated { changes.push(:twice) }
    changes.push(choice)
    if next is some(line) { changes.push(:then(line)) }
    last = Section { figure: Figure { first, changes }, music }
    expect_timing(Sample { earlier: [], last, team })
  }
}

test "wrong feet match a plain account of each dancer's weight" (sample: Sample) {
  beats = model.dance(sample)
  told = messages(sample, beats).filter(message => message.text.contains("can't step"))
  for index, beat in beats {
    for dancer in everyone {
      own = told.filter(message => message.start == index and message.who.has(dancer))
      foot = beat.dancers[dancer - 1].wrong_foot else {
        expect own == []
        continue
      }

      // The same slip on the next beat of a phrase may share the first one's message.
      is_repeat = index > 0
        and beats[index - 1].phrase == beat.phrase
        and beats[index - 1].dancers[dancer - 1].wrong_foot == foot
      expect own.size == 1 or (own.is_empty() and is_repeat)
      words = "the {model.other(foot).name} foot free, and can't step on the {foot.name}"
      expect own.all(message => message.text.contains(words))
    }
  }
}

test "a message names people in order, with the numbers that they hold as it starts" (
  sample: Sample,
) {
  beats = model.dance(sample)
  for message in messages(sample, beats) {
    if message.who.size is 0 | 6 { continue }

    held = beats[message.start].dancers
    names = message.who.map(dancer => sample.team.label_as(dancer, held[dancer - 1].number))
    text = message.text.replace(" and ", ", ")
    expect ["has", "have", "are"].any(verb => text.starts_with("{names.join(", ")} {verb} "))
  }
}

test "each 'renumber' that finds a place empty is told, with those places" (sample: Sample) {
  beats = model.dance(sample)
  source = sample.file()
  lines = source.lines()
  var told = List.filled(beats.size, List<List<Int>>())
  for message in messages(sample, beats) {
    places = message.text.cut('(').0.strip_prefix("can't renumber") else continue
    told[message.start].push(places.bytes.filter_map(c => c.to_digit(10).map(digit => Int(digit))))
    expect lines[number_after(message.text, "(line ") - 1] == " renumber"
  }

  expect told == beats.map(beat => beat.empty_places)
}

// Returns how close two dancers come during a beat, by looking a thousand times.
fn closest(a: performance.Action, b: performance.Action) -> F64 {
  var least = F64.infinity()
  for look in 0..=1000 {
    t = F64(look) / 1000.0
    x = F64(a.before.at.x - b.before.at.x) * (1.0 - t) + F64(a.after.at.x - b.after.at.x) * t
    y = F64(a.before.at.y - b.before.at.y) * (1.0 - t) + F64(a.after.at.y - b.after.at.y) * t
    least = min(least, x * x + y * y)
  }

  least.sqrt()
}

test "each meeting is told on the beat where it begins" (sample: Sample) {
  beats = model.dance(sample)
  meetings = messages(sample, beats).filter(message => message.text.contains("are on one spot"))
  frames = sample.frames()
  for a in 1..=6 {
    for b in a + 1..=6 {
      told = meetings.filter(message => message.who == [a, b]).map(message => message.start)
      for beat, frame in frames {
        way = frame.action(a).before.at.minus(frame.action(b).before.at)
        is_new = beat == 0
          or beats[beat - 1].phrase != beats[beat].phrase
          or way.x * way.x + way.y * way.y >= 50 * 50

        // Looking can miss the very closest moment, so it doesn't judge a gap between 49 and 51.
        gap = closest(frame.action(a), frame.action(b))
        if gap < 49.0 and is_new { expect told.has(beat) }
        if gap > 51.0 or not is_new { expect not told.has(beat) }
      }
    }
  }
}

test "the verdict counts the messages, which are in the order of the music" (sample: Sample) {
  starts = messages(sample, model.dance(sample)).map(message => message.start)
  written = sample.report(:problems_only)
  expect starts.is_sorted()
  expect written.has_problems == (starts.size > 0)
  expect written.text.starts_with(
    "D (Vale): {if starts.is_empty() { "no" } else { "{starts.size}" }} problem"
  )

  // Another side's ways make no difference to this one's problems.
  expect report_on(sample.file()).text.ends_with(written.text)
}

// After the first phrase, each figure begins from wherever the one before was cut off or ended.
test "a mirrored dance is the original's reflection" (sample: Sample) {
  original = sample.frames()
  reflected = sample.frames("mirrored:")
  for beat, frame in original {
    for index, partner in [2, 1, 4, 3, 6, 5] {
      (pose, image) = (frame.actions[index].after, reflected[beat].action(partner).after)
      number = frame.numbers.held_by(index + 1)
      expect reflected[beat].numbers.held_by(partner) == [2, 1, 4, 3, 6, 5][number - 1]
      expect image.at == Point { x: -pose.at.x, y: pose.at.y }
      (facing, reflection) = (pose.bearing.nearest, image.bearing.nearest)
      expect (reflection.x, reflection.y) == (-facing.x, facing.y)
      expect image.bearing.veer == -pose.bearing.veer
      expect (pose.free, image.free) is (none, none)
        | (some(:left), some(:right))
        | (some(:right), some(:left))
    }
  }
}

const views: List<View> = [:problems_only, :crib(none), :diagram(:bar, Bars {}), :beats(Bars {})]

test "a dance that's mirrored twice prints the same" (sample: Sample) {
  for view in views {
    expect sample.report(view, "mirrored: mirrored:") == sample.report(view)
  }
}

const vale: [u8] = embed "../dances/vale.morris"

test "a damaged file is danced or refused, and never crashes" (position: u16, new_byte: u8?) {
  var damaged = copy vale
  index = Int(position) * 37 % damaged.size
  if new_byte is some(byte) { damaged[index] = byte } else { _ = damaged.remove(index) }
  _ = report_on(damaged.utf8_lossy()) catch _ { return }
}
