// One dancer's crib sheet: what to do, on which feet, and where that leaves them.
import unicode
import ./dancers { Dancer, everyone, home }
import ./directions { write_distance }
import ./floor { Point, centre }
import ./passages { Passage }
import ./performance { Action }
import ./poses { Pose, inward }
import ./score { Cue }

pub fn write(passages: [Passage], dancer: Dancer) -> Text {
  var rows: List<List<Text>> = [["bar.beat", "dance", "feet", "ending"]]

  // Headings go above their rows afterwards, so that a long one doesn't widen a column.
  var headings = Map<Int, Text>()
  for passage in passages {
    own_cues = passage.score.cues.filter(cue => cue.dancer == dancer)
    headings[rows.size] = passage.heading(own_cues)
    beats = List.filled_by(passage.frames.size, beat => beat)
    for of_one_move in beats.chunks_by(beat => passage.frames[beat].action(dancer).cue) {
      rows.append(move_rows(passage, dancer, of_one_move))
    }
  }

  aligned = unicode.format_table(rows, [])
  var sheet = ""
  for index, line in aligned.lines() {
    if headings.get(index) is some(heading) { sheet.add("\n{heading}\n") }
    sheet.add("  {line}\n")
  }

  sheet
}

// A move has a row for each bar that it's in, and more if its notes need them.
fn move_rows(passage: Passage, dancer: Dancer, beats: [Int]) -> List<List<Text>> {
  var rows = List<List<Text>>()
  for of_one_bar in beats.chunks_by(beat => passage.time_of(beat).bar) {
    feet = of_one_bar.map(beat => footwork(passage.frames[beat].action(dancer)))
    rows.push([passage.time_of(of_one_bar[0]).short(), "", feet.join(" ")])
  }

  ending = passage.frames[beats[beats.size - 1]].action(dancer).after
  rows[rows.size - 1].push(describe_pose(dancer, ending))
  for index, line in instructions(passage, passage.frames[beats[0]].action(dancer)) {
    if index == rows.size { rows.push(["", line]) } else { rows[index][1] = line }
  }

  rows
}

fn instructions(passage: Passage, action: Action) -> List<Text> {
  index = action.cue else return ["stand (see the problems)"]
  cue = passage.score.cues[index]
  cut_off = if cue.end() > passage.frames.size { " (cut off)" } else { "" }
  var lines: List<Text> = ["{describe_cue(cue)}{cut_off}"]
  for note in cue.move.notes { lines.push("  \"{note.text}\"") }
  lines
}

fn describe_cue(cue: Cue) -> Text {
  var words = copy cue.move.step
  if cue.move.count > 1 { words.add(" x{cue.move.count}") }
  for direction in directions.write(cue.move.manner) { words.add(", {direction}") }
  words
}

pub fn footwork(action: Action) -> Text {
  standing_foot = if action.after.free == :left { "R" } else { "L" }
  match action.footfall {
    :step | :left | :right => standing_foot
    :caper => "caper-{standing_foot}"
    :hold => "-"
    :stand => "."
    :hop | :jump | :together => action.footfall.name
  }
}

fn describe_pose(dancer: Dancer, pose: Pose) -> Text {
  var words = "{describe_place(dancer, pose.at)}, facing {describe_facing(dancer, pose)}"
  if pose.free is some(foot) { words.add(", {foot.name} free") }
  words
}

pub fn describe_place(dancer: Dancer, at: Point) -> Text {
  if at == home(dancer) { return "home" }
  if at == centre { return "centre" }
  if everyone.first_where(other => home(other) == at) is some(other) { return "place {other}" }

  way = at.minus(home(dancer))
  across = way.x * inward(dancer, home(dancer)).x.sign()
  parts = write_distance(way.y, "up", "down") + write_distance(across, "in", "out")
  "{parts.join(" and ")} from home"
}

pub fn describe_facing(dancer: Dancer, pose: Pose) -> Text {
  var words = List<Text>()
  if pose.facing.y != 0 {
    words.push(if pose.facing.y > 0 { "up" } else { "down" })
  }

  across = pose.facing.x * inward(dancer, pose.at).x
  if across != 0 {
    words.push(if across > 0 { "in" } else { "out" })
  }

  words.join(" and ")
}
