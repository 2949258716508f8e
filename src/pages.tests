// Reads crib sheets, tables and diagrams back as a dancer would. Their times, moves and feet are
// compared with the model's, and their places and facings with the dance that was checked.
import ./dancers { Dancer }
import ./diagram { Every }
import ./floor { Hand, Point }
import ./helpers { Cells, Columns }
import ./model { Beat, homes }
import ./passages { Bars }
import ./performance { Frame }
import ./poses { Pose }
import ./samples { Sample }

fn time_of(beat: Beat) -> Text { "{beat.bar}.{beat.beat}" }

type FewBars = Int where 0 <= it <= 6
data Excerpt { skipped: FewBars, more: FewBars? }

fn Excerpt.bars(self) -> Bars {
  Bars { first: @skipped + 1, last: @more.map(more => @skipped + 1 + more) }
}

fn Excerpt.has(self, beat: Beat) -> Bool { @skipped < beat.bar <= (@bars().last else beat.bar) }

fn read_place(words: Str, number: Int) -> Point {
  if words == "centre" { return Point { x: 0, y: 0 } }
  if words.strip_prefix("place ") is some(place) { return homes[place[0] - '1'] }

  home = homes[number - 1]
  if words == "home" { return home }

  var at = home
  way = words.strip_suffix(" from home") else panic("'{words}' isn't a place")
  for clause in way.split_text(" and ") {
    (direction, digits) = clause.cut(' ')
    paces = digits?.to_float() else panic("no number in '{clause}'")
    distance = rounded(paces * 100.0)
    match direction {
      "up" => at.y += distance
      "down" => at.y -= distance
      "out" => at.x += distance * home.x.sign()
      "in" => at.x -= distance * home.x.sign()
      else => panic("'{direction}' isn't a direction")
    }
  }

  at
}

fn rounded(number: F64) -> Int { number.round().to_int() else panic("{number} is too large") }

// Returns the signs of the facing's x and y.
fn read_facing(words: Str, number: Int, at: Point) -> (Int, Int) {
  outward = if at.x == 0 { homes[number - 1].x.sign() } else { at.x.sign() }
  (outward * (words.count("out") - words.count("in")), words.count("up") - words.count("down"))
}

fn expect_pose(place: Str, facing: Str, number: Int, pose: Pose) {
  expect read_place(place, number) == pose.at
  expect read_facing(facing, number, pose.at)
    == (pose.bearing.nearest.x.sign(), pose.bearing.nearest.y.sign())
}

// One move or wait on a crib sheet. `times` has the time of each row, by how many footfalls come
// before it.
data CribMove {
  phrase: Int,  // which heading it's under, from 0
  number: Int,
  words: Text,
  times: Map<Int, Text>,
  feet: List<Text>,
  ending: Text,
  becomes: Int? = none,
}

fn read_crib(sheet: Str, dancer: Int) -> List<CribMove> {
  lines = sheet.cut_text("\nD (Vale): ").0.lines()[2..]
  columns = Columns(lines[0])
  var moves = List<CribMove>(), number = dancer, phrase = -1
  for above, line in lines[1..] {
    if line.starts_with("P") { phrase += 1 }
    if not line.starts_with("  ") { continue }

    cells = columns.cut(line)
    if cells.dance.strip_prefix("now dancing as ")?.to_int() is some(next) {
      expect next != number
        and cells == Cells { time: "", dance: cells.dance, feet: "", ending: "" }
      number = next
      if lines[above].starts_with("  ") { moves[moves.size - 1].becomes = next }
      continue
    }

    if cells.dance != "" {
      moves.push(CribMove {
        phrase,
        number,
        words: cells.dance,
        times: Map(),
        feet: [],
        ending: "",
      })
    }

    edit move = moves[moves.size - 1]
    move.times[move.feet.size] = cells.time
    move.feet += cells.feet.words().map(word => "{word}")
    move.ending += cells.ending
  }

  moves
}

// Returns how many beats a wait lasts, or none for the words of any other row.
fn read_wait(words: Str, beats_per_bar: Int) -> Int? {
  length = try words.trim_suffix(" (cut off)").strip_prefix("stand for ")
  (bars, beats) = match length.words().list() {
    [count, "bar" | "bars"] => (read_count(count), 0)
    [count, "beat" | "beats"] => (0, read_count(count))
    [whole, "bar" | "bars", "and", rest, "beat" | "beats"] => (read_count(whole), read_count(rest))
    else => panic("'{length}' isn't a length")
  }

  expect beats < beats_per_bar
  bars * beats_per_bar + beats
}

fn read_count(digits: Str) -> Int {
  count = digits.replace(",", "").to_int() else panic("'{digits}' isn't a number")
  expect count > 0
  count
}

fn expect_wait(wait: CribMove, covered: [Beat], later: [Beat], dancer: Int) {
  expect wait.feet == ["."] and wait.times.values() == [time_of(covered[0])]
  expect wait.words.ends_with(" (cut off)")
    == covered[covered.size - 1].dancers[dancer - 1].is_cut_off

  // Only a new phrase, a new number or something else to do ends it.
  if later.first() is some(next) and next.phrase == wait.phrase and wait.becomes is none {
    expect not next.dancers[dancer - 1].is_waiting
  }
}

// Someone who is only told to wait misses nothing of the dance that was checked.
fn expect_still(frames: [Frame], dancer: Dancer) {
  for frame in frames {
    action = frame.action(dancer)
    expect action.footfall == :stand and action.after == Pose { ..action.before, free: none }
  }
}

fn expect_move(move: CribMove, covered: [Beat], dancer: Int) {
  for index, beat in covered {
    footing = beat.dancers[dancer - 1]
    expect move.feet[index] == footing.feet
    if index == 0 {
      expect move.words == (footing.begins else "stand (see the problems)")
    } else {
      expect footing.begins is none
    }

    if index == 0 or beat.beat == 1 { expect move.times.get(index) == time_of(beat) }
  }
}

test "each crib sheet has every beat of its dancer's part" (sample: Sample) {
  (beats, frames) = (model.dance(sample), sample.frames())
  text = sample.report(:crib(none)).text
  sheets = text.split_text("crib sheet for ").list()
  expect sheets.size == 7
  metres = sample.sections().map(section => section.metre(sample.team))
  for dancer in 1..=6 {
    expect sheets[dancer].starts_with("{sample.team.label(dancer)}\n")
    var done = 0
    for move in read_crib(sheets[dancer], dancer) {
      (_, beats_per_bar) = metres[move.phrase]
      wait = read_wait(move.words, beats_per_bar)
      covered = beats[done..done + (wait else move.feet.size)]
      for index, beat in covered {
        footing = beat.dancers[dancer - 1]
        expect move.phrase == beat.phrase and move.number == footing.number
        expect footing.becomes == if index == covered.size - 1 { move.becomes } else { none }
        expect footing.is_waiting == (wait is not none)
      }

      done += covered.size
      if wait is none {
        expect_move(move, covered, dancer)
      } else {
        expect_wait(move, covered, beats[done..], dancer)
        expect_still(frames[done - covered.size..done], dancer)
      }

      ending = move.ending.split_text(", ").list()
      expect_pose(
        ending[0],
        ending[1].trim_prefix("facing "),
        move.number,
        frames[done - 1].action(dancer).after,
      )
      free = beats[done - 1].dancers[dancer - 1].free
      expect ending[2..].join("") == if free is some(foot) { "{foot.name} free" } else { "" }
    }

    expect done == beats.size
  }
}

test "a crib sheet is the same by itself as among the six" (sample: Sample, dancer: Dancer) {
  alone = sample.report(:crib("{dancer}")).text
  sheet = alone.cut_text("\nD (Vale): ").0
  expect sheet.starts_with("D (Vale): crib sheet for {sample.team.label(dancer)}\n")
  expect sample.report(:crib(none)).text.contains("{sheet}\nD (Vale): ")
}

test "the table has every dancer on every beat that's asked for" (
  sample: Sample,
  excerpt: Excerpt,
) {
  (beats, frames) = (model.dance(sample), sample.frames())
  text = sample.report(:beats(excerpt.bars())).text
  lines = text.cut_text("\nD (Vale): ").0.lines()
  rows = lines.filter(line => line.contains("  ") and not line.starts_with("bar.beat"))
  var done = 0
  for index, beat in beats {
    if not excerpt.has(beat) { continue }

    for dancer in 1..=6 {
      cells = rows[done].split_text("  ").map(cell => "{cell.trim()}")
      [label, step, feet, free, facing, place] =
        cells[1..].filter(cell => cell != "") else panic("'{rows[done]}' isn't a row")
      footing = beat.dancers[dancer - 1]
      expect cells[0] == if dancer == 1 { time_of(beat) } else { "" }
      expect label == sample.team.label_as(dancer, footing.number)
      expect step == (footing.step else "(none)")
      expect feet == footing.feet and Hand.from_name(free) == footing.free
      expect_pose(place, facing, footing.number, frames[index].action(dancer).after)
      done += 1
    }
  }

  expect done == rows.size
}

data Panel { caption: Text, rows: List<List<Char>> }

fn read_panels(text: Str) -> List<Panel> {
  var panels = List<Panel>(), shelf_start = 0
  for line in text.lines() {
    if line.starts_with("┌") {
      shelf_start = panels.size
      for top in line.split_text("┌ ").list()[1..] {
        panels.push(Panel { caption: top.cut(' ').0, rows: [] })
      }
    } else if line.starts_with("│") {
      for index, piece in line.split_text("│").list() {
        if index % 2 == 1 { panels[shelf_start + index / 2].rows.push(piece.char_list()) }
      }
    }
  }

  panels
}

// A phrase's pictures take in the home places and everywhere that anyone goes, with a column to
// spare. A column is a quarter of a pace for each twelve paces of that, and a row twice as much.
data Scale { column: Int, side: Int, top: Int }

fn Scale.of(frames: [Frame]) -> Scale {
  actions = frames.flat_map(frame => frame.actions)
  points = homes + actions.map(action => action.before.at) + actions.map(action => action.after.at)
  (across, along) = (points.map(at => at.x.abs()).sorted(), points.map(at => at.y).sorted())
  (side, top) = (across[points.size - 1], along[points.size - 1])
  Scale { column: 25 * max(2 * side, top - along[0]).ceil_div(1200), side, top }
}

fn Scale.row_and_column(self, at: Point) -> (Int, Int) {
  (width, height) = (F64(@column), F64(2 * @column))
  (
    rounded(F64(@top) / height) - rounded(F64(at.y) / height),
    1 + rounded(F64(@side) / width) + rounded(F64(at.x) / width),
  )
}

const arrows: List<Text> = ["↖↑↗", "← →", "↙↓↘"]

fn is_floor(mark: Char) -> Bool { mark is ' ' | '+' | '·' }

fn expect_dancers(panel: Panel, scale: Scale, poses: [Pose]) {
  expect panel.rows.sum(row => row.count(mark => not is_floor(mark))) == 12
  for index, pose in poses {
    (row, column) = scale.row_and_column(pose.at)
    marks = panel.rows[row]
    drawn = marks.find(Char('1' + u8(index))) else panic("No. {index + 1} isn't in row {row}")
    expect marks[drawn + 1]
      == arrows[1 - pose.bearing.nearest.y.sign()].char_list()[1 + pose.bearing.nearest.x.sign()]

    // A dancer is moved to the right only as far as others are in the way.
    expect drawn >= column and not marks[column..drawn].any(is_floor)
  }
}

fn expect_floor(panel: Panel, scale: Scale, since_last: [Frame]) {
  for home in homes {
    (row, column) = scale.row_and_column(home)
    expect panel.rows[row][column] is not ' ' | '·'
  }

  moved =
    since_last.flat_map(frame => frame.actions).filter(each => each.before.at != each.after.at)
  if moved.is_empty() { expect not panel.rows.any(row => row.has('·')) }
  for action in moved {
    (row, column) = scale.row_and_column(action.before.at)
    expect panel.rows[row][column] != ' '
  }
}

test "each picture has all six where they are" (sample: Sample, every: Every, excerpt: Excerpt) {
  (beats, frames) = (model.dance(sample), sample.frames())
  panels = read_panels(sample.report(:diagram(every, excerpt.bars())).text)
  wanted = List.filled_by(beats.size, index => index).filter(index => excerpt.has(beats[index]))
  var done = 0
  for phrase in wanted.chunks_by(index => beats[index].phrase) {
    (first, last) = (phrase[0], phrase[phrase.size - 1])
    scale = Scale.of(frames[first..last + 1])
    expect panels[done].caption == "start"
    expect_dancers(panels[done], scale, frames[first].actions.map(action => action.before))
    expect_floor(panels[done], scale, [])
    done += 1

    var since = first
    for index in phrase {
      is_due = index == last or every == :beat or (every == :bar and beats[index + 1].beat == 1)
      if not is_due { continue }

      expect panels[done].caption == time_of(beats[index])
      expect_dancers(panels[done], scale, frames[index].actions.map(action => action.after))
      expect_floor(panels[done], scale, frames[since..index + 1])
      (done, since) = (done + 1, index + 1)
    }
  }

  expect done == panels.size
}
