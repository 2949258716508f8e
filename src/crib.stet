// One dancer's crib sheet: what to do, on which feet, and where that leaves them.
import unicode
import ./dancers { Dancer }
import ./directions
import ./figures { Count }
import ./moves { Note }
import ./numbers { Numbers }
import ./passages { Passage }
import ./performance { Frame }
import ./score { Cue }
import ./wording { describe_facing, describe_place, footwork }

// One line of a sheet. A cell that has nothing in it is left blank.
data Row { time: Text = "", dance: Text = "", feet: Text = "", ending: Text = "" }

// The cells of the rows so far.
type Sheet { rows: List<List<Text>> = [] }

fn Sheet.add(edit self, take row: Row) {
  Row { time, dance, feet, ending } = take row

  // Most rows of a long move have no ending, and they're quicker to line up without that cell.
  @rows.push(if ending.is_empty() { [time, dance, feet] } else { [time, dance, feet, ending] })
}

pub fn write(passages: [Passage], dancer: Dancer) -> Text {
  var sheet = Sheet {}
  sheet.add(Row { time: "bar.beat", dance: "dance", feet: "feet", ending: "ending" })

  // Headings go above their rows afterwards, so that a long one doesn't widen a column.
  var headings = Map<Int, Text>()
  for passage in passages {
    own_cues =
      passage.score.cues.filter(cue => passage.numbers_on(cue.start).holder(cue.number) == dancer)
    headings[sheet.rows.size] = passage.heading(own_cues)
    sheet.add_passage(passage, dancer)
  }

  aligned = unicode.format_table(sheet.rows, [])
  var text = ""
  for index, line in aligned.lines() {
    if headings.get(index) is some(heading) { text.add("\n{heading}\n") }
    text.add("  {line}\n")
  }

  text
}

// What a dancer's beat is part of. A gap is where she stands for want of a cue.
type Activity = wait | move(cue: Size) | gap

fn activity_on(passage: Passage, dancer: Dancer, beat: Size) -> Activity {
  index = passage.frames[beat].action(dancer).cue else return :gap
  if passage.score.cues[index].move.is_plain_stand() { :wait } else { :move(index) }
}

// The beats of one wait, move or gap, from `start` up to but not including `end`.
data Run { activity: Activity, start: Size, end: Size }

// A wait or a gap can last through a `renumber`, which splits it if her number changes.
fn runs_of(passage: Passage, dancer: Dancer) -> List<Run> {
  // Each begins where the one before it ended, and together they fill the phrase.
  claim follow_on(result) and result.last()?.end == passage.frames.size
  claim result.sum(run => run.end - run.start) == passage.phrase.beats()

  // Each says what she's doing, and none takes in anything else, or stops while it could go on.
  claim every run in result { run.activity == activity_on(passage, dancer, run.start) }
  claim every run in result {
    every beat in run.start..run.end { are_alike(passage, dancer, run.start, beat) }
  }

  claim every run in result {
    run.end == passage.frames.size or not are_alike(passage, dancer, run.start, run.end)
  }

  var runs = List<Run>(), start: Size = 0, activity = activity_on(passage, dancer, 0)
  for beat in 1..passage.frames.size {
    next = activity_on(passage, dancer, beat)
    if next != activity
        or passage.numbers_on(beat).held_by(dancer) != passage.numbers_on(start).held_by(dancer) {
      runs.push(Run { activity, start, end: beat })
      (activity, start) = (next, beat)
    }
  }

  runs.push(Run { activity, start, end: passage.frames.size })
  runs
}

spec fn follow_on(runs: [Run]) -> Bool {
  every index, run in runs {
    run.start < run.end and run.start == if index == 0 { 0 } else { runs[index - 1].end }
  }
}

// Whether she does the same thing on both of these beats, and holds the same number.
spec fn are_alike(passage: Passage, dancer: Dancer, first: Int, second: Int) -> Bool {
  0 <= first <= second < passage.frames.size
    and activity_on(passage, dancer, first) == activity_on(passage, dancer, second)
    and passage.frames[first].numbers.held_by(dancer)
      == passage.frames[second].numbers.held_by(dancer)
}

fn Sheet.add_passage(edit self, passage: Passage, dancer: Dancer) {
  @add_new_number(dancer, passage.numbers_before, passage.numbers_on(0))
  for run in runs_of(passage, dancer) {
    match run.activity {
      :wait => @add(wait_row(passage, dancer, run))
      :move(cue) => @add_move(passage, dancer, run, passage.score.cues[cue])
      :gap => @add_gap(passage, dancer, run)
    }

    @add_new_number(dancer, passage.numbers_on(run.start), passage.numbers_on(run.end))
  }
}

fn Sheet.add_new_number(edit self, dancer: Dancer, before: Numbers, after: Numbers) {
  number = after.held_by(dancer)
  if number != before.held_by(dancer) { @add(Row { dance: "now dancing as {number}" }) }
}

fn wait_row(passage: Passage, dancer: Dancer, run: Run) -> Row {
  length = describe_length(run.end - run.start, passage.phrase.beats_per_bar)
  Row {
    time: passage.time_of(run.start).short(),
    dance: "stand for {length}{cut_off_mark(passage, dancer, run)}",
    feet: ".",
    ending: describe_ending(passage.frames[run.end - 1], dancer),
  }
}

fn describe_length(beats: Size, beats_per_bar: Count) -> Text {
  (bars, left_over) = (beats / beats_per_bar, beats % beats_per_bar)
  var parts = List<Text>()
  if bars > 0 { parts.push(bars.with_noun("bar")) }
  if left_over > 0 { parts.push(left_over.with_noun("beat")) }
  parts.join(" and ")
}

fn Sheet.add_gap(edit self, passage: Passage, dancer: Dancer, run: Run) {
  @add_headed(passage, dancer, ["stand (see the problems)"], spans_of(passage, run, _ => false))
}

fn Sheet.add_move(edit self, passage: Passage, dancer: Dancer, run: Run, cue: Cue) {
  // The head is the move's name, and the notes that go just below it.
  var head: List<Text> = ["{describe_cue(cue)}{cut_off_mark(passage, dancer, run)}"]
  for note in cue.move.notes {
    if note.about is :whole_move | :line(0) { head.push(quoted(note)) }
  }

  if cue.move.notes.all(note => note.about is :whole_move) {
    return @add_headed(passage, dancer, head, spans_of(passage, run, _ => false))
  }

  // Here a note beside a later row is about that row, so the head can share only the first.
  notes = cue.move.line_notes()
  spans = spans_of(passage, run, beat => notes[beat - cue.start] is not none)
  @add_headed(passage, dancer, head, spans[..1])
  for span in spans[1..] {
    @add(footfall_row(passage, dancer, span, notes[span.start - cue.start].map(quoted) else ""))
  }
}

// The beats of one row of a move or a gap.
data Span { start: Size, end: Size, is_last: Bool }

// A row begins at each bar, and at each beat that has a note.
fn spans_of(passage: Passage, run: Run, has_note: fn(Size) -> Bool) -> List<Span> {
  var spans = List<Span>(), start = run.start
  for beat in run.start + 1..run.end {
    if passage.time_of(beat).beat == 1 or has_note(beat) {
      spans.push(Span { start, end: beat, is_last: false })
      start = beat
    }
  }

  spans.push(Span { start, end: run.end, is_last: true })
  spans
}

// The head goes down the dance column, beside the spans while there are any, and then by itself.
fn Sheet.add_headed(edit self, passage: Passage, dancer: Dancer, head: [Text], spans: [Span]) {
  for index, span in spans {
    @add(footfall_row(passage, dancer, span, head.get(index) else ""))
  }

  for index in spans.size..head.size { @add(Row { dance: head[index] }) }
}

fn footfall_row(passage: Passage, dancer: Dancer, span: Span, take dance: Text) -> Row {
  var feet = footwork(passage.frames[span.start].action(dancer))
  for frame in passage.frames[span.start + 1..span.end] {
    feet.add(" {footwork(frame.action(dancer))}")
  }

  ending = if span.is_last { describe_ending(passage.frames[span.end - 1], dancer) } else { "" }
  Row { time: passage.time_of(span.start).short(), dance, feet, ending }
}

fn quoted(note: Note) -> Text { "  \"{note.text}\"" }

// A wait can take in several moves, of which only the last can be cut off.
fn cut_off_mark(passage: Passage, dancer: Dancer, run: Run) -> Text {
  last_cue = passage.frames[run.end - 1].action(dancer).cue
  if last_cue is some(index) and passage.score.cues[index].end() > passage.frames.size {
    " (cut off)"
  } else {
    ""
  }
}

fn describe_cue(cue: Cue) -> Text {
  var words: Text = cue.move.step.spelled()
  if cue.move.count > 1 { words.add(" x{cue.move.count}") }
  for direction in directions.write(cue.move.manner) { words.add(", {direction}") }
  words
}

fn describe_ending(frame: Frame, dancer: Dancer) -> Text {
  (number, pose) = (frame.numbers.held_by(dancer), frame.action(dancer).after)
  var words = "{describe_place(number, pose.at)}, facing {describe_facing(number, pose)}"
  if pose.free is some(foot) { words.add(", {foot.name} free") }
  words
}
