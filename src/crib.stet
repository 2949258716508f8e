// One dancer's crib sheet: what to do, on which feet, and where that leaves them.
import unicode
import ./dancers { Dancer }
import ./directions
import ./figures { Count }
import ./moves { Note }
import ./numbers { Numbers }
import ./passages { Passage }
import ./score { Cue }
import ./wording { describe_facing, describe_place, footwork }

// One line of a sheet. A cell that has nothing in it is left blank.
data Row { time: Text = "", dance: Text = "", feet: Text = "", ending: Text = "" }

fn Row.cells(take self) -> List<Text> {
  Row { time, dance, feet, ending } = take self
  [time, dance, feet, ending]
}

pub fn write(passages: [Passage], dancer: Dancer) -> Text {
  var cells: List<List<Text>> = [["bar.beat", "dance", "feet", "ending"]]

  // Headings go above their rows afterwards, so that a long one doesn't widen a column.
  var headings = Map<Int, Text>()
  for passage in passages {
    own_cues =
      passage.score.cues.filter(cue => passage.numbers_on(cue.start).holder(cue.number) == dancer)
    headings[cells.size] = passage.heading(own_cues)
    for row in take rows_of(passage, dancer) { cells.push(row.cells()) }
  }

  aligned = unicode.format_table(cells, [])
  var sheet = ""
  for index, line in aligned.lines() {
    if headings.get(index) is some(heading) { sheet.add("\n{heading}\n") }
    sheet.add("  {line}\n")
  }

  sheet
}

// What a dancer's beat is part of. A gap is where she stands for want of a cue.
type Activity = wait | move(cue: Size) | gap

fn activity_on(passage: Passage, dancer: Dancer, beat: Size) -> Activity {
  index = passage.frames[beat].action(dancer).cue else return :gap
  if passage.score.cues[index].move.is_plain_stand() { :wait } else { :move(index) }
}

// The beats of one wait, move or gap, from `start` up to but not including `end`.
data Run { activity: Activity, start: Size, end: Size }

// A wait or a gap can last through a `renumber`, which splits it if her number changes.
fn runs_of(passage: Passage, dancer: Dancer) -> List<Run> {
  // Each begins where the one before it ended, and together they fill the phrase.
  claim follow_on(result) and result.last()?.end == passage.frames.size
  claim result.sum(run => run.end - run.start) == passage.phrase.beats()

  // Each says what she's doing, and none takes in anything else, or stops while it could go on.
  claim every run in result { run.activity == activity_on(passage, dancer, run.start) }
  claim every run in result {
    every beat in run.start..run.end { are_alike(passage, dancer, run.start, beat) }
  }

  claim every run in result {
    run.end == passage.frames.size or not are_alike(passage, dancer, run.start, run.end)
  }

  var runs = List<Run>(), start: Size = 0, activity = activity_on(passage, dancer, 0)
  for beat in 1..passage.frames.size {
    next = activity_on(passage, dancer, beat)
    if next != activity
        or passage.numbers_on(beat).held_by(dancer) != passage.numbers_on(start).held_by(dancer) {
      runs.push(Run { activity, start, end: beat })
      (activity, start) = (next, beat)
    }
  }

  runs.push(Run { activity, start, end: passage.frames.size })
  runs
}

spec fn follow_on(runs: [Run]) -> Bool {
  every index, run in runs {
    run.start < run.end and run.start == if index == 0 { 0 } else { runs[index - 1].end }
  }
}

// Whether she does the same thing on both of these beats, and holds the same number.
spec fn are_alike(passage: Passage, dancer: Dancer, first: Int, second: Int) -> Bool {
  0 <= first <= second < passage.frames.size
    and activity_on(passage, dancer, first) == activity_on(passage, dancer, second)
    and passage.frames[first].numbers.held_by(dancer)
      == passage.frames[second].numbers.held_by(dancer)
}

fn rows_of(passage: Passage, dancer: Dancer) -> List<Row> {
  var rows = List<Row>()
  add_new_number(edit rows, dancer, passage.numbers_before, passage.numbers_on(0))
  for run in runs_of(passage, dancer) {
    match run.activity {
      :wait => rows.push(wait_row(passage, dancer, run))
      :move(cue) => rows.append(move_rows(passage, dancer, run, passage.score.cues[cue]))
      :gap => rows.append(gap_rows(passage, dancer, run))
    }

    add_new_number(edit rows, dancer, passage.numbers_on(run.start), passage.numbers_on(run.end))
  }

  rows
}

fn add_new_number(edit rows: List<Row>, dancer: Dancer, before: Numbers, after: Numbers) {
  number = after.held_by(dancer)
  if number != before.held_by(dancer) { rows.push(Row { dance: "now dancing as {number}" }) }
}

fn wait_row(passage: Passage, dancer: Dancer, run: Run) -> Row {
  length = describe_length(run.end - run.start, passage.phrase.beats_per_bar)
  Row {
    time: passage.time_of(run.start).short(),
    dance: "stand for {length}{cut_off_mark(passage, dancer, run)}",
    feet: ".",
    ending: describe_ending(passage, dancer, run),
  }
}

fn describe_length(beats: Size, beats_per_bar: Count) -> Text {
  (bars, left_over) = (beats / beats_per_bar, beats % beats_per_bar)
  var parts = List<Text>()
  if bars > 0 { parts.push(bars.with_noun("bar")) }
  if left_over > 0 { parts.push(left_over.with_noun("beat")) }
  parts.join(" and ")
}

fn gap_rows(passage: Passage, dancer: Dancer, run: Run) -> List<Row> {
  headed(["stand (see the problems)"], footfall_rows(passage, dancer, run, _ => none))
}

// A move has a row for each bar that it's in, and more if its notes need them.
fn move_rows(passage: Passage, dancer: Dancer, run: Run, cue: Cue) -> List<Row> {
  // The head is the move's name, and the notes that go just below it.
  var head: List<Text> = ["{describe_cue(cue)}{cut_off_mark(passage, dancer, run)}"]
  for note in cue.move.notes {
    if note.about is :whole_move | :line(0) { head.push(quoted(note)) }
  }

  var rows =
    footfall_rows(passage, dancer, run, beat => cue.move.line_note(beat - cue.start).map(quoted))
  if cue.move.notes.all(note => note.about is :whole_move) { return headed(head, rows) }

  // Here a note beside a later row is about that row, so the head can share only the first.
  later = rows.split_off(1)
  headed(head, rows) + later
}

// Writes the head down the dance column, from the first row, and adds rows if there are too few.
fn headed(take head: List<Text>, take rows: List<Row>) -> List<Row> {
  rows.grow_to(head.size, Row {})
  for index, words in take head { rows[index].dance = words }
  rows
}

// A row begins at each bar, and at each beat that has a note. The last has the ending.
fn footfall_rows(
  passage: Passage,
  dancer: Dancer,
  run: Run,
  note_on: fn(Size) -> Text?,
) -> List<Row> {
  var rows = List<Row>()
  for beat in run.start..run.end {
    time = passage.time_of(beat)
    note = note_on(beat)
    feet = footwork(passage.frames[beat].action(dancer))
    if beat == run.start or time.beat == 1 or note is not none {
      rows.push(Row { time: time.short(), dance: note else "", feet })
    } else {
      rows[rows.size - 1].feet.add(" {feet}")
    }
  }

  rows[rows.size - 1].ending = describe_ending(passage, dancer, run)
  rows
}

fn quoted(note: Note) -> Text { "  \"{note.text}\"" }

// A wait can take in several moves, of which only the last can be cut off.
fn cut_off_mark(passage: Passage, dancer: Dancer, run: Run) -> Text {
  last_cue = passage.frames[run.end - 1].action(dancer).cue
  if last_cue is some(index) and passage.score.cues[index].end() > passage.frames.size {
    " (cut off)"
  } else {
    ""
  }
}

fn describe_cue(cue: Cue) -> Text {
  var words: Text = cue.move.step.spelled()
  if cue.move.count > 1 { words.add(" x{cue.move.count}") }
  for direction in directions.write(cue.move.manner) { words.add(", {direction}") }
  words
}

fn describe_ending(passage: Passage, dancer: Dancer, run: Run) -> Text {
  frame = passage.frames[run.end - 1]
  (number, pose) = (frame.numbers.held_by(dancer), frame.action(dancer).after)
  var words = "{describe_place(number, pose.at)}, facing {describe_facing(number, pose)}"
  if pose.free is some(foot) { words.add(", {foot.name} free") }
  words
}
