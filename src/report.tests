// Tries the rules on generated dances, from the text of a file to the text of its report.
import ./floor { Point }
import ./performance

table Role      | text: Str       | members: Str {
  tops          | "tops"          | "12"
  first_corners | "first corners" | "16"
  evens         | "evens"         | "246"
  ends_and_3    | "ends and 3"    | "12356"
}

table Line | text: Str                                       | beats: Int {
  stand    | "stand"                                         | 1
  cross    | "double, facing partner, to partner, passing right" | 4
  corner   | "single x3, facing opposite, to opposite"       | 6
  aside    | "single, forward 1, left 0.7, eighth turn left" | 2
  gip      | "single x2, half round partner clockwise"       | 4
  round    | "stamp x3, three-eighths round set anticlockwise" | 3
  place    | "double, facing in, to place 3, passing left"   | 4
}

// Each change defines a new figure from the one before.
type Change =
  | then(Line)
  | beside(Role, Line)
  | only(Role)
  | others_stand
  | twice
  | mirrored
  | partners_mirror

type Changes = List<Change> where it.size <= 7

// The phrase has 12 beats. `prefix` goes before the last figure's name.
fn file_of(first: Line, changes: [Change], prefix: Str) -> Text {
  var file = """
    step double: step step step hop
    step single: step hop
    step stamp: left
    tune T: A: 4 bars of 3 beats
    dance D:
      tune: T
      A: {prefix} f{changes.size}
    figure f0: {first.text}
    """

  for n, change in changes {
    file.add("\nfigure f{n + 1}: ")
    file.add(match change {
      :then(line) => "\n f{n}\n {line.text}"
      :beside(role, line) => "together:\n f{n}\n {role.text}: {line.text}"
      :only(role) => "{role.text}: f{n}"
      :others_stand => "together:\n f{n}\n others stand"
      :twice => "twice: f{n}"
      :mirrored => "mirrored: f{n}"
      :partners_mirror => "partners mirror: f{n}"
    })
  }

  file
}

// For each beat, how many instructions each of the six dancers has.
type Counts = List<List<Int>>

fn model(first: Line, changes: [Change]) -> Counts {
  var counts: Counts = List.filled(first.beats, List.filled(6, 1))
  for change in changes {
    match change {
      :then(line) => counts.grow_by(line.beats, List.filled(6, 1))
      :beside(role, line) => {
        counts.grow_to(line.beats, List.filled(6, 0))
        for beat in 0..line.beats {
          for digit in role.members.bytes { counts[beat][digit - '1'] += 1 }
        }
      }
      :only(role) => counts = counts.map(
        row => List.filled_by(6, d => if role.members.contains("{d + 1}") { row[d] } else { 0 })
      )
      :others_stand => {
        is_idle = List.filled_by(6, d => counts.all(row => row[d] == 0))
        counts = counts.map(row => List.filled_by(6, d => if is_idle[d] { 1 } else { row[d] }))
      }
      :twice => counts = counts + counts
      :mirrored => counts = counts.map(row => [1, 0, 3, 2, 5, 4].map(d => row[d]))
      :partners_mirror => counts = counts.map(row => [0, 0, 2, 2, 4, 4].map(d => row[d]))
    }
  }

  counts
}

fn check(source: Str) -> Report {
  write(book.read(source), Request { view: :problems_only, dance: none, side: none })
}

fn number_after(line: Str, marker: Str) -> Int {
  rest = line.cut_text(marker).1 else panic("no '{marker}' in '{line}'")
  rest[..rest.skip(0, ascii_set("0123456789"))].to_int() else panic("no number in '{line}'")
}

fn beat_of(line: Str) -> Int {
  (number_after(line, "bar ") - 1) * 3 + number_after(line, ", beat ") - 1
}

// Reads the counts back from a report, taking it that whoever isn't mentioned has one instruction.
fn counts_told(text: Str) -> Counts {
  var counts: Counts = List.filled(12, List.filled(6, 1))
  for line in text.lines().filter(line => line.contains("instruction")) {
    verb = if line.contains(" has ") { " has " } else { " have " }
    count = if line.contains("no instruction") { 0 } else { number_after(line, verb) }
    for beat in beat_of(line)..beat_of(line) + number_after(line, " for ") {
      for d in 0..6 {
        if line.contains("all six") or line.contains("No. {d + 1}") { counts[beat][d] = count }
      }
    }
  }

  counts
}

test "timing problems match a plain count of instructions" (first: Line, changes: Changes) {
  var expected = model(first, changes)
  text = check(file_of(first, changes, "")).text
  expect text.contains("overrun") == (expected.size > 12)
  if expected.size > 12 {
    expect text.contains("bar 4, beat 3 (A): the phrase is overrun by {expected.size - 12} beat")
  }

  expected.grow_to(12, List.filled(6, 0))
  expect counts_told(text) == expected[..12]
}

fn passage_of(source: Str) -> Passage {
  written = book.read(source)
  set_to_music(written, written.sides[0], written.dances[0])[0]
}

// Returns how close two dancers come during a beat, by looking a thousand times.
fn closest(a: performance.Action, b: performance.Action) -> F64 {
  var least = F64.infinity()
  for look in 0..=1000 {
    t = F64(look) / 1000.0
    x = F64(a.before.at.x - b.before.at.x) * (1.0 - t) + F64(a.after.at.x - b.after.at.x) * t
    y = F64(a.before.at.y - b.before.at.y) * (1.0 - t) + F64(a.after.at.y - b.after.at.y) * t
    least = min(least, x * x + y * y)
  }

  least.sqrt()
}

test "each meeting is told on the beat where it begins" (first: Line, changes: Changes) {
  source = file_of(first, changes, "")
  (passage, text) = (passage_of(source), check(source).text)
  for a in 1..=6 {
    for b in a + 1..=6 {
      told = text.lines()
        .filter(line => line.contains("No. {a} and No. {b} are on one spot"))
        .map(beat_of)
      for beat, frame in passage.frames {
        way = frame.action(a).before.at.minus(frame.action(b).before.at)
        is_new = beat == 0 or way.x * way.x + way.y * way.y >= 50 * 50

        // Looking can miss the very closest moment, so it doesn't judge a gap between 49 and 51.
        gap = closest(frame.action(a), frame.action(b))
        if gap < 49.0 and is_new { expect told.has(beat) }
        if gap > 51.0 or not is_new { expect not told.has(beat) }
      }
    }
  }
}

test "a mirrored dance is the original's reflection" (first: Line, changes: Changes) {
  original = passage_of(file_of(first, changes, ""))
  reflected = passage_of(file_of(first, changes, "mirrored:"))
  for beat, frame in original.frames {
    for index, partner in [2, 1, 4, 3, 6, 5] {
      (pose, image) = (frame.actions[index].after, reflected.frames[beat].action(partner).after)
      expect image.at == Point { x: -pose.at.x, y: pose.at.y }
      expect (image.facing.x, image.facing.y) == (-pose.facing.x, pose.facing.y)
      expect (pose.free, image.free) is (none, none)
        | (some(:left), some(:right))
        | (some(:right), some(:left))
    }
  }
}

const views: List<View> = [:problems_only, :crib(none), :diagram(:bar, Bars {}), :beats(Bars {})]

test "a dance that's mirrored twice prints the same" (first: Line, changes: Changes) {
  for view in views {
    request = Request { view, dance: none, side: none }
    expect write(book.read(file_of(first, changes, "mirrored: mirrored:")), request)
      == write(book.read(file_of(first, changes, "")), request)
  }
}

const sample: [u8] = embed "../dances/vale.morris"

test "a damaged file is danced or refused, and never crashes" (position: u16, new_byte: u8?) {
  var damaged = copy sample
  index = Int(position) * 37 % damaged.size
  if new_byte is some(byte) { damaged[index] = byte } else { _ = damaged.remove(index) }
  _ = check(damaged.utf8_lossy()) catch _ { return }
}
