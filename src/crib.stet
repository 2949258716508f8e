// One dancer's crib sheet: what to do, on which feet, and where that leaves them.
import unicode
import ./dancers { Dancer, everyone, home }
import ./directions { write_distance }
import ./figures { Count }
import ./floor { Point, centre }
import ./moves { Note }
import ./numbers { Number, Numbers }
import ./passages { Passage }
import ./performance { Action }
import ./poses { Pose, inward }
import ./score { Cue }

pub fn write(passages: [Passage], dancer: Dancer) -> Text {
  var rows: List<List<Text>> = [["bar.beat", "dance", "feet", "ending"]]

  // Headings go above their rows afterwards, so that a long one doesn't widen a column.
  var headings = Map<Int, Text>()
  for passage in passages {
    own_cues =
      passage.score.cues.filter(cue => passage.numbers_on(cue.start).holder(cue.dancer) == dancer)
    headings[rows.size] = passage.heading(own_cues)
    add_rows(edit rows, passage, dancer)
  }

  aligned = unicode.format_table(rows, [])
  var sheet = ""
  for index, line in aligned.lines() {
    if headings.get(index) is some(heading) { sheet.add("\n{heading}\n") }
    sheet.add("  {line}\n")
  }

  sheet
}

// What a dancer's beat is part of. A gap is where she stands for want of a cue.
type Activity = wait | move(cue: Size) | gap

fn activity_on(passage: Passage, dancer: Dancer, beat: Size) -> Activity {
  index = passage.frames[beat].action(dancer).cue else return :gap
  if passage.score.cues[index].move.is_plain_stand() { :wait } else { :move(index) }
}

// The beats of one wait, move or gap, from `start` up to but not including `end`.
data Run { start: Size, end: Size }

// A wait or a gap can last through a `renumber`, which splits it if her number changes.
fn runs_of(passage: Passage, dancer: Dancer) -> List<Run> {
  // Each begins where the one before it ended, and together they fill the phrase.
  claim follow_on(result) and result.last()?.end == passage.frames.size
  claim result.sum(run => run.end - run.start) == passage.phrase.beats()

  // None takes in anything else, or stops while it could go on.
  claim every run in result {
    every beat in run.start..run.end { are_alike(passage, dancer, run.start, beat) }
  }

  claim every run in result {
    run.end == passage.frames.size or not are_alike(passage, dancer, run.start, run.end)
  }

  var runs = List<Run>(), start: Size = 0
  for beat in 1..passage.frames.size {
    if activity_on(passage, dancer, beat) != activity_on(passage, dancer, start)
        or passage.numbers_on(beat).held_by(dancer) != passage.numbers_on(start).held_by(dancer) {
      runs.push(Run { start, end: beat })
      start = beat
    }
  }

  runs.push(Run { start, end: passage.frames.size })
  runs
}

spec fn follow_on(runs: [Run]) -> Bool {
  every index, run in runs {
    run.start < run.end and run.start == if index == 0 { 0 } else { runs[index - 1].end }
  }
}

// Whether she does the same thing on both of these beats, and holds the same number.
spec fn are_alike(passage: Passage, dancer: Dancer, first: Int, second: Int) -> Bool {
  0 <= first <= second < passage.frames.size
    and activity_on(passage, dancer, first) == activity_on(passage, dancer, second)
    and passage.frames[first].numbers.held_by(dancer)
      == passage.frames[second].numbers.held_by(dancer)
}

fn add_rows(edit rows: List<List<Text>>, passage: Passage, dancer: Dancer) {
  add_new_number(edit rows, dancer, passage.numbers_before, passage.numbers_on(0))
  for run in runs_of(passage, dancer) {
    if activity_on(passage, dancer, run.start) is :wait {
      rows.push(wait_row(passage, dancer, run))
    } else {
      rows.append(move_rows(passage, dancer, run))
    }

    add_new_number(edit rows, dancer, passage.numbers_on(run.start), passage.numbers_on(run.end))
  }
}

fn add_new_number(edit rows: List<List<Text>>, dancer: Dancer, before: Numbers, after: Numbers) {
  number = after.held_by(dancer)
  if number != before.held_by(dancer) { rows.push(["", "now dancing as {number}"]) }
}

fn wait_row(passage: Passage, dancer: Dancer, run: Run) -> List<Text> {
  ending = passage.frames[run.end - 1]
  index = ending.action(dancer).cue else panic("a beat with no cue is a gap")
  length = describe_length(run.end - run.start, passage.phrase.beats_per_bar)
  [
    passage.time_of(run.start).short(),
    "stand for {length}{cut_off_mark(passage, passage.score.cues[index])}",
    ".",
    describe_pose(ending.numbers.held_by(dancer), ending.action(dancer).after),
  ]
}

fn describe_length(beats: Size, beats_per_bar: Count) -> Text {
  (bars, left_over) = (beats / beats_per_bar, beats % beats_per_bar)
  var parts = List<Text>()
  if bars > 0 { parts.push(bars.with_noun("bar")) }
  if left_over > 0 { parts.push(left_over.with_noun("beat")) }
  parts.join(" and ")
}

// A move has a row for each bar that it's in, and more if its notes need them.
fn move_rows(passage: Passage, dancer: Dancer, run: Run) -> List<List<Text>> {
  index = passage.frames[run.start].action(dancer).cue else {
    var rows = footfall_rows(passage, dancer, run, _ => none)
    rows[0][1] = "stand (see the problems)"
    return rows
  }

  cue = passage.score.cues[index]
  var rows = footfall_rows(passage, dancer, run, beat => cue.move.line_note(beat - cue.start))
  rows[0][1] = "{describe_cue(cue)}{cut_off_mark(passage, cue)}"

  // These go below the name. They can share the later bars' rows only if no line has a note.
  var notes = copy cue.move.notes
  if cue.move.line_note(0) is some(first) { notes.insert(0, first) }
  for above, note in notes {
    if above + 1 == rows.size or not cue.move.line_notes.is_empty() {
      rows.insert(above + 1, ["", ""])
    }

    rows[above + 1][1] = quoted(note)
  }

  rows
}

// A row begins at each bar, and at each beat that has a note. The last has the ending.
fn footfall_rows(
  passage: Passage,
  dancer: Dancer,
  run: Run,
  note_on: fn(Size) -> Note?,
) -> List<List<Text>> {
  var rows = List<List<Text>>()
  for beat in run.start..run.end {
    (time, note) = (passage.time_of(beat), note_on(beat))
    feet = footwork(passage.frames[beat].action(dancer))
    if beat == run.start or time.beat == 1 or note is not none {
      rows.push([time.short(), note.map(quoted) else "", feet])
    } else {
      rows[rows.size - 1][2].add(" {feet}")
    }
  }

  ending = passage.frames[run.end - 1]
  rows[rows.size - 1].push(
    describe_pose(ending.numbers.held_by(dancer), ending.action(dancer).after)
  )
  rows
}

fn quoted(note: Note) -> Text { "  \"{note.text}\"" }

fn cut_off_mark(passage: Passage, cue: Cue) -> Text {
  if cue.end() > passage.frames.size { " (cut off)" } else { "" }
}

fn describe_cue(cue: Cue) -> Text {
  var words = copy cue.move.step
  if cue.move.count > 1 { words.add(" x{cue.move.count}") }
  for direction in directions.write(cue.move.manner) { words.add(", {direction}") }
  words
}

pub fn footwork(action: Action) -> Text {
  standing_foot = if action.after.free == :left { "R" } else { "L" }
  match action.footfall {
    :step | :left | :right => standing_foot
    :caper => "caper-{standing_foot}"
    :hold => "-"
    :stand => "."
    :hop | :jump | :together => action.footfall.name
  }
}

fn describe_pose(number: Number, pose: Pose) -> Text {
  var words = "{describe_place(number, pose.at)}, facing {describe_facing(number, pose)}"
  if pose.free is some(foot) { words.add(", {foot.name} free") }
  words
}

pub fn describe_place(number: Number, at: Point) -> Text {
  if at == home(number) { return "home" }
  if at == centre { return "centre" }
  if everyone.first_where(other => home(other) == at) is some(other) { return "place {other}" }

  way = at.minus(home(number))
  across = way.x * inward(number, home(number)).x.sign()
  parts = write_distance(way.y, "up", "down") + write_distance(across, "in", "out")
  "{parts.join(" and ")} from home"
}

pub fn describe_facing(number: Number, pose: Pose) -> Text {
  facing = pose.facing.nearest
  var words = List<Text>()
  if facing.y != 0 {
    words.push(if facing.y > 0 { "up" } else { "down" })
  }

  across = facing.x * inward(number, pose.at).x
  if across != 0 {
    words.push(if across > 0 { "in" } else { "out" })
  }

  words.join(" and ")
}
