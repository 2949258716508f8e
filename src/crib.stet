// One dancer's crib sheet: what to do, on which feet, and where that leaves them.
import unicode
import ./dancers { Dancer, everyone, home }
import ./directions { write_distance }
import ./floor { Point, centre }
import ./numbers { Number, Numbers }
import ./passages { Passage }
import ./performance { Action }
import ./poses { Pose, inward }
import ./score { Cue }

pub fn write(passages: [Passage], dancer: Dancer) -> Text {
  var rows: List<List<Text>> = [["bar.beat", "dance", "feet", "ending"]]

  // Headings go above their rows afterwards, so that a long one doesn't widen a column.
  var headings = Map<Int, Text>()
  for passage in passages {
    own_cues =
      passage.score.cues.filter(cue => passage.numbers_on(cue.start).holder(cue.dancer) == dancer)
    headings[rows.size] = passage.heading(own_cues)
    add_rows(edit rows, passage, dancer)
  }

  aligned = unicode.format_table(rows, [])
  var sheet = ""
  for index, line in aligned.lines() {
    if headings.get(index) is some(heading) { sheet.add("\n{heading}\n") }
    sheet.add("  {line}\n")
  }

  sheet
}

fn add_rows(edit rows: List<List<Text>>, passage: Passage, dancer: Dancer) {
  add_new_number(edit rows, dancer, passage.numbers_before, passage.numbers_on(0))

  // Standing for want of a cue can last through a `renumber`, which splits it if her number
  // changes.
  beats = List.filled_by(passage.frames.size, beat => beat)
  moves = beats.chunks_by(beat => {
    frame = passage.frames[beat]
    (frame.action(dancer).cue, frame.numbers.held_by(dancer))
  })

  for of_one_move in moves {
    rows.append(move_rows(passage, dancer, of_one_move))
    last = of_one_move[of_one_move.size - 1]
    add_new_number(edit rows, dancer, passage.numbers_on(last), passage.numbers_on(last + 1))
  }
}

fn add_new_number(edit rows: List<List<Text>>, dancer: Dancer, before: Numbers, after: Numbers) {
  number = after.held_by(dancer)
  if number != before.held_by(dancer) { rows.push(["", "now dancing as {number}"]) }
}

// A move has a row for each bar that it's in, and more if its notes need them.
fn move_rows(passage: Passage, dancer: Dancer, beats: [Int]) -> List<List<Text>> {
  var rows = List<List<Text>>()
  for of_one_bar in beats.chunks_by(beat => passage.time_of(beat).bar) {
    feet = of_one_bar.map(beat => footwork(passage.frames[beat].action(dancer)))
    rows.push([passage.time_of(of_one_bar[0]).short(), "", feet.join(" ")])
  }

  ending = passage.frames[beats[beats.size - 1]]
  rows[rows.size - 1].push(
    describe_pose(ending.numbers.held_by(dancer), ending.action(dancer).after)
  )
  for index, line in instructions(passage, passage.frames[beats[0]].action(dancer)) {
    if index == rows.size { rows.push(["", line]) } else { rows[index][1] = line }
  }

  rows
}

fn instructions(passage: Passage, action: Action) -> List<Text> {
  index = action.cue else return ["stand (see the problems)"]
  cue = passage.score.cues[index]
  cut_off = if cue.end() > passage.frames.size { " (cut off)" } else { "" }
  var lines: List<Text> = ["{describe_cue(cue)}{cut_off}"]
  for note in cue.move.notes { lines.push("  \"{note.text}\"") }
  lines
}

fn describe_cue(cue: Cue) -> Text {
  var words = copy cue.move.step
  if cue.move.count > 1 { words.add(" x{cue.move.count}") }
  for direction in directions.write(cue.move.manner) { words.add(", {direction}") }
  words
}

pub fn footwork(action: Action) -> Text {
  standing_foot = if action.after.free == :left { "R" } else { "L" }
  match action.footfall {
    :step | :left | :right => standing_foot
    :caper => "caper-{standing_foot}"
    :hold => "-"
    :stand => "."
    :hop | :jump | :together => action.footfall.name
  }
}

fn describe_pose(number: Number, pose: Pose) -> Text {
  var words = "{describe_place(number, pose.at)}, facing {describe_facing(number, pose)}"
  if pose.free is some(foot) { words.add(", {foot.name} free") }
  words
}

pub fn describe_place(number: Number, at: Point) -> Text {
  if at == home(number) { return "home" }
  if at == centre { return "centre" }
  if everyone.first_where(other => home(other) == at) is some(other) { return "place {other}" }

  way = at.minus(home(number))
  across = way.x * inward(number, home(number)).x.sign()
  parts = write_distance(way.y, "up", "down") + write_distance(across, "in", "out")
  "{parts.join(" and ")} from home"
}

pub fn describe_facing(number: Number, pose: Pose) -> Text {
  var words = List<Text>()
  if pose.facing.y != 0 {
    words.push(if pose.facing.y > 0 { "up" } else { "down" })
  }

  across = pose.facing.x * inward(number, pose.at).x
  if across != 0 {
    words.push(if across > 0 { "in" } else { "out" })
  }

  words.join(" and ")
}
