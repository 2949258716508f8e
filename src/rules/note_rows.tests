// Which row of a crib sheet a note goes on.
import server/scenarios { CommandResult }
import ../crib
import ../helpers { Columns, danced, first_dance }
import ../main { run_on }
import ./dance_file { DanceFile }

with scenarios

test "every note has a row, even if the move has too few bars" {
  passages = danced(["A: wave x4 \"smile\""])
  expect crib.write(passages, 1).ends_with("""
      1.1       wave x4      - - - -  home, facing up
                  "hankies"
                  "smile"

    """)
}

test "the notes of a step of one line, and of the line that uses it, go beside its later bars" {
  expect crib.write(danced(["B: wave x8 \"smile\""]), 1).ends_with("""
      1.1       wave x8      - - - -
      2.1         "hankies"  - - - -  home, facing up
                  "smile"

    """)
}

test "the notes of a step of one line go beside its later bars, and a 'stand' with a note has its own row" {
  source = """
    step double: step step step hop "left hand up"
    tune T: A: 4 bars
    dance D:
      tune: T
      A: partners mirror:
        double x3, up 1 "look [left]"
        stand
        stand "shout"
        stand x2
    """

  expect run_on("crib --dancer 4", source) == CommandResult {
    stdout: """
      D: crib sheet for No. 4
      =======================
        bar.beat  dance              feet       ending

      A: double (mirrored)
        1.1       double x3, up 1    R L R hop
        2.1         "right hand up"  L R L hop
        3.1         "look left"      R L R hop  up 1 from home, facing up, left free
        4.1       stand for 1 beat   .          up 1 from home, facing up
        4.2       stand              .          up 1 from home, facing up
                    "shout"
        4.3       stand for 2 beats  .          up 1 from home, facing up

      D: no problems

      """,
  }
}

test "each of a step's notes is beside its own bar, every time" {
  file = DanceFile {
    definitions: """
      step two bars:
        step step step hop "hands down"
        step step step hop "hands up"
      """,
    tune: "A: 4 bars",
    phrases: "A: two bars x2, forward 1 \"look up\"",
  }

  expect file.run("crib --dancer 1") == CommandResult {
    stdout: """
      D: crib sheet for No. 1
      =======================
        bar.beat  dance                   feet       ending

      A: two bars
        1.1       two bars x2, forward 1  L R L hop
                    "hands down"
                    "look up"
        2.1         "hands up"            R L R hop
        3.1         "hands down"          L R L hop
        4.1         "hands up"            R L R hop  up 1 from home, facing up, left free

      D: no problems

      """,
  }
}

test "a step's notes begin rows within a bar, as far as the music goes" {
  file = DanceFile {
    definitions: """
      step show:
        step hop "left hand up"
        step hop
        jump hold "clap"
      """,
    tune: "A: 2 bars",
    phrases: """
      A:
        stand
        mirrored: show x2
      """,
  }

  expect file.run("crib --dancer 2") == CommandResult {
    exit_code: 1,
    stdout: """
      D: crib sheet for No. 2
      =======================
        bar.beat  dance              feet     ending

      A: show (mirrored)
        1.1       stand for 1 beat   .        home, facing up
        1.2       show x2 (cut off)  R hop L
                    "right hand up"
        2.1                          hop
        2.2         "clap"           jump -
        2.4         "right hand up"  R        home, facing up, left free

      D: 1 problem
        bar 2, beat 4 (A): the phrase is overrun by 5 beats, cutting off show (mirrored): 13 are written, and the music has 8 (line 9)

      """,
  }
}

type Few = Int where 1 <= it <= 5
type Bars = Int where 1 <= it <= 20
data StepLine { beats: Few, has_note: Bool }
type LaterLines = List<StepLine> where it.size <= 3

// A step of several lines, and a phrase in which it's danced after a wait.
data Lesson {
  first: StepLine,
  second: StepLine,
  later: LaterLines,
  count: Few,
  has_own_note: Bool,  // on the line that uses the step
  is_mirrored: Bool,
  wait: Few?,
  bars: Bars,
  beats_per_bar: Few,
}

fn Lesson.lines(self) -> List<StepLine> { [@first, @second] + @later }

// The step's footfalls are all `jump`, and its notes are "left 0", "left 1" and so on.
fn Lesson.sheet(self) -> Text {
  var source = "step s:\n"
  for index, line in @lines() {
    source.add(
      " {"jump ".repeat(line.beats)}{if line.has_note { "\"left {index}\"" } else { "" }}\n"
    )
  }

  source.add("tune T: A: {@bars} bars of {@beats_per_bar} beats\ndance D:\n tune: T\n A:\n")
  if @wait is some(beats) { source.add("  stand x{beats}\n") }
  source.add(if @is_mirrored { "  mirrored: s x{@count}" } else { "  s x{@count}" })
  if @has_own_note { source.add(" \"own\"") }

  crib.write(first_dance(source), 1)
}

data StepRow { time: Text, dance: Text, beats: Int, has_ending: Bool = false }

// Returns the rows of the step, without those of the wait before it or the gap after it.
fn read_rows(sheet: Str) -> List<StepRow> {
  lines = sheet.lines()
  columns = Columns(lines[0])
  lines[3..]
    .map(line => columns.cut(line))
    .filter(cells => not cells.feet.starts_with("."))
    .map(cells => StepRow {
      time: cells.time,
      dance: cells.dance.trim_start().trim_suffix(" (cut off)"),
      beats: cells.feet.count("jump"),
      has_ending: cells.ending != "",
    })
}

// Returns the note of the line that begins on each beat of the move, if there's one.
fn Lesson.notes_by_beat(self) -> List<Text?> {
  var notes = List<Text?>()
  for _ in 0..@count {
    for index, line in @lines() {
      hand = if @is_mirrored { "right" } else { "left" }
      notes.push(if line.has_note { "\"{hand} {index}\"" } else { none })
      notes.grow_by(line.beats - 1, none)
    }
  }

  notes
}

test "each note of a step of several lines is on the beat where its line begins" (lesson: Lesson) {
  (start, per_bar) = (lesson.wait else 0, lesson.beats_per_bar)
  notes = lesson.notes_by_beat().first_items(max(lesson.bars * per_bar - start, 0))
  var expected = List<StepRow>()
  for done, note in notes {
    beat = start + done
    if done == 0 or note is not none or beat % per_bar == 0 {
      time = "{beat / per_bar + 1}.{beat % per_bar + 1}"
      expected.push(StepRow { time, dance: note else "", beats: 0 })
    }

    expected[expected.size - 1].beats += 1
  }

  if not expected.is_empty() {
    expected[0].dance = if lesson.count == 1 { "s" } else { "s x{lesson.count}" }
    expected[expected.size - 1].has_ending = true
    if lesson.has_own_note {
      if expected.size == 1 or lesson.lines().any(line => line.has_note) {
        expected.insert(1, StepRow { time: "", dance: "", beats: 0 })
      }

      expected[1].dance = "\"own\""
    }

    if notes[0] is some(note) {
      expected.insert(1, StepRow { time: "", dance: note, beats: 0 })
    }
  }

  expect read_rows(lesson.sheet()) == expected
}
