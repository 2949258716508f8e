import ./book
import ./helpers { danced }

test "partners who mirror each other get opposite feet, turns and notes" {
  passages =
    danced(["B: partners mirror: double x2, up 1, left 0.5, quarter turn left \"left hand\""])
  expect write(passages, 3) == """
      bar.beat  dance                                         feet       ending

    B: double
      1.1       double x2, left 0.5, up 1, quarter turn left  L R L hop
      2.1         "left hand"                                 R L R hop  up 1 and out 0.5 from home, facing out, left free

    """
  expect write(passages, 4) == """
      bar.beat  dance                                           feet       ending

    B: double (mirrored)
      1.1       double x2, right 0.5, up 1, quarter turn right  R L R hop
      2.1         "right hand"                                  L R L hop  up 1 and out 0.5 from home, facing out, right free

    """
}

test "a sheet accounts for every beat, even where there's a problem" {
  passages =
    danced(["Slow:", "  tops: single", "  single, facing opposite, to opposite", "  double"])
  expect write(passages, 5) == """
      bar.beat  dance                                 feet  ending

    Slow: single, double
      1.1       stand (see the problems)              . .   home, facing up
      1.3       single, facing opposite, to opposite  L
      2.1                                             hop   place 2, facing up and out, right free
      2.2       double (cut off)                      R L   place 2, facing up and out, right free

    """
}

test "every note has a row, even if the move has too few bars" {
  passages = danced(["A: wave x4 \"smile\""])
  expect write(passages, 1).ends_with("""
      1.1       wave x4      - - - -  home, facing up
                  "hankies"
                  "smile"

    """)
}

test "the notes of a step of one line, and of the line that uses it, go beside its later bars" {
  expect write(danced(["B: wave x8 \"smile\""]), 1).ends_with("""
      1.1       wave x8      - - - -
      2.1         "hankies"  - - - -  home, facing up
                  "smile"

    """)
}

test "a mirrored note sends the dancer the other way, however that's spelled" {
  (note, expected) = each(
    ("circle anti-clockwise", "circle clockwise"),
    ("circle counterclockwise", "circle clockwise"),
    ("lean leftwards", "lean rightwards"),
  )

  expect write(danced(["A: mirrored: double \"{note}\""]), 1).lines().last()?.trim()
    == "\"{expected}\""
}

test "a gap in someone's instructions is split only if her number changes in it" {
  passages = danced(["A: tops: double, to partner", "A:", "  6: single", "  renumber"])
  expect write(passages, 1).ends_with("""
    A2
      2.1       stand (see the problems)  . .        place 2, facing up
                now dancing as 2
      2.3       stand (see the problems)  . .        home, facing up

    """)
  expect write(passages, 3)
    .ends_with("A2\n  2.1       stand (see the problems)  . . . .  home, facing up\n")
}

test "a wait's length is in whole bars, and then beats" {
  expect [1, 3, 4, 6, 9, 4800].map(beats => describe_length(beats, 4))
    == ["1 beat", "3 beats", "1 bar", "1 bar and 2 beats", "2 bars and 1 beat", "1,200 bars"]
  expect describe_length(3, 1) == "3 bars"
  expect describe_length(3500, 2000) == "1 bar and 1,500 beats"
}

type Few = Int where 1 <= it <= 5
type Bars = Int where 1 <= it <= 20
data StepLine { beats: Few, has_note: Bool }
type LaterLines = List<StepLine> where it.size <= 3

// A step of several lines, and a phrase in which it's danced after a wait.
data Lesson {
  first: StepLine,
  second: StepLine,
  later: LaterLines,
  count: Few,
  has_own_note: Bool,  // on the line that uses the step
  is_mirrored: Bool,
  wait: Few?,
  bars: Bars,
  beats_per_bar: Few,
}

fn Lesson.lines(self) -> List<StepLine> { [@first, @second] + @later }

// The step's footfalls are all `jump`, and its notes are "left 0", "left 1" and so on.
fn Lesson.sheet(self) -> Text {
  var source = "step s:\n"
  for index, line in @lines() {
    source.add(
      " {"jump ".repeat(line.beats)}{if line.has_note { "\"left {index}\"" } else { "" }}\n"
    )
  }

  source.add("tune T: A: {@bars} bars of {@beats_per_bar} beats\ndance D:\n tune: T\n A:\n")
  if @wait is some(beats) { source.add("  stand x{beats}\n") }
  source.add(if @is_mirrored { "  mirrored: s x{@count}" } else { "  s x{@count}" })
  if @has_own_note { source.add(" \"own\"") }

  written = book.read(source)
  write(passages.set_to_music(written, written.sides[0], written.dances[0]), 1)
}

data StepRow { time: Text, dance: Text, beats: Int, has_ending: Bool = false }

// Returns the rows of the step, without those of the wait before it or the gap after it.
fn read_rows(sheet: Str) -> List<StepRow> {
  lines = sheet.lines()
  edges = ["bar.beat", "dance", "feet", "ending"].map(name => {
    lines[0].find_bytes(name) else panic("no column for {name}")
  })

  lines[3..].filter(line => line.get(edges[2]) != '.').map(line => {
    padded = line.pad_end(edges[3])
    StepRow {
      time: padded[edges[0]..edges[1]].trim(),
      dance: padded[edges[1]..edges[2]].trim().trim_suffix(" (cut off)"),
      beats: padded[edges[2]..edges[3]].count("jump"),
      has_ending: line.size > edges[3],
    }
  })
}

// Returns the note of the line that begins on each beat of the move, if there's one.
fn Lesson.notes_by_beat(self) -> List<Text?> {
  var notes = List<Text?>()
  for _ in 0..@count {
    for index, line in @lines() {
      hand = if @is_mirrored { "right" } else { "left" }
      notes.push(if line.has_note { "\"{hand} {index}\"" } else { none })
      notes.grow_by(line.beats - 1, none)
    }
  }

  notes
}

test "each note of a step of several lines is on the beat where its line begins" (lesson: Lesson) {
  (start, per_bar) = (lesson.wait else 0, lesson.beats_per_bar)
  notes = lesson.notes_by_beat().first_items(max(lesson.bars * per_bar - start, 0))
  var expected = List<StepRow>()
  for done, note in notes {
    beat = start + done
    if done == 0 or note is not none or beat % per_bar == 0 {
      time = "{beat / per_bar + 1}.{beat % per_bar + 1}"
      expected.push(StepRow { time, dance: note else "", beats: 0 })
    }

    expected[expected.size - 1].beats += 1
  }

  if not expected.is_empty() {
    expected[0].dance = if lesson.count == 1 { "s" } else { "s x{lesson.count}" }
    expected[expected.size - 1].has_ending = true
    if lesson.has_own_note {
      if expected.size == 1 or lesson.lines().any(line => line.has_note) {
        expected.insert(1, StepRow { time: "", dance: "", beats: 0 })
      }

      expected[1].dance = "\"own\""
    }

    if notes[0] is some(note) {
      expected.insert(1, StepRow { time: "", dance: note, beats: 0 })
    }
  }

  expect read_rows(lesson.sheet()) == expected
}
