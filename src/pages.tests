// Reads crib sheets, tables and diagrams back as a dancer would. Their times, moves and feet are
// compared with the model's, and their places and facings with the dance that was checked.
import ./dancers { Dancer }
import ./floor { Hand, Point }
import ./model { Beat }
import ./passages { Bars }
import ./performance { Frame }
import ./poses { Pose }
import ./samples { Sample }

const homes: List<Point> = [
  (-100, 200),
  (100, 200),
  (-100, 0),
  (100, 0),
  (-100, -200),
  (100, -200),
].map(((x, y)) => Point { x, y })

fn frames_of(sample: Sample) -> List<Frame> {
  sample.passages().flat_map(passage => passage.frames)
}

fn time_of(beat: Beat) -> Text { "{beat.bar}.{beat.beat}" }

type FewBars = Int where 0 <= it <= 6
data Excerpt { skipped: FewBars, more: FewBars? }

fn Excerpt.bars(self) -> Bars {
  Bars { first: @skipped + 1, last: @more.map(more => @skipped + 1 + more) }
}

fn Excerpt.has(self, beat: Beat) -> Bool { @skipped < beat.bar <= (@bars().last else beat.bar) }

fn read_place(words: Str, dancer: Int) -> Point {
  if words == "centre" { return Point { x: 0, y: 0 } }
  if words.strip_prefix("place ") is some(number) { return homes[number[0] - '1'] }

  home = homes[dancer - 1]
  if words == "home" { return home }

  var at = home
  way = words.strip_suffix(" from home") else panic("'{words}' isn't a place")
  for clause in way.split_text(" and ") {
    (direction, number) = clause.cut(' ')
    paces = number?.to_float() else panic("no number in '{clause}'")
    distance = rounded(paces * 100.0)
    match direction {
      "up" => at.y += distance
      "down" => at.y -= distance
      "out" => at.x += distance * home.x.sign()
      "in" => at.x -= distance * home.x.sign()
      else => panic("'{direction}' isn't a direction")
    }
  }

  at
}

fn rounded(number: F64) -> Int { number.round().to_int() else panic("{number} is too large") }

// Returns the signs of the facing's x and y.
fn read_facing(words: Str, dancer: Int, at: Point) -> (Int, Int) {
  outward = if at.x == 0 { homes[dancer - 1].x.sign() } else { at.x.sign() }
  (outward * (words.count("out") - words.count("in")), words.count("up") - words.count("down"))
}

fn expect_pose(place: Str, facing: Str, dancer: Int, pose: Pose) {
  expect read_place(place, dancer) == pose.at
  expect read_facing(facing, dancer, pose.at) == (pose.facing.x.sign(), pose.facing.y.sign())
}

// One move on a crib sheet. `times` has the time of each row, by how many footfalls come before it.
data CribMove { words: Text, times: Map<Int, Text>, feet: List<Text>, ending: Text }

fn read_crib(sheet: Str) -> List<CribMove> {
  lines = sheet.lines().filter(line => line.starts_with("  ") and not line.starts_with("  bar "))
  edges = ["bar.beat", "dance", "feet", "ending"].map(name => {
    lines[0].find_bytes(name) else panic("no column for {name}")
  })

  var moves = List<CribMove>()
  for line in lines[1..] {
    padded = line.pad_end(edges[3])
    cells = List.filled_by(3, column => "{padded[edges[column]..edges[column + 1]].trim()}")
    if cells[1] != "" {
      moves.push(CribMove { words: cells[1], times: Map(), feet: [], ending: "" })
    }

    edit move = moves[moves.size - 1]
    move.times[move.feet.size] = cells[0]
    move.feet += cells[2].words().map(word => "{word}")
    move.ending += padded[edges[3]..]
  }

  moves
}

test "each crib sheet has every beat of its dancer's part" (sample: Sample) {
  (beats, frames) = (model.dance(sample), frames_of(sample))
  text = sample.report(:crib(none)).text
  sheets = text.split_text("crib sheet for ").list()
  expect sheets.size == 7
  for dancer in 1..=6 {
    expect sheets[dancer].starts_with("{sample.team.label(dancer)}\n")
    var done = 0
    for move in read_crib(sheets[dancer]) {
      for index, feet in move.feet {
        beat = beats[done + index]
        footing = beat.dancers[dancer - 1]
        expect feet == footing.feet
        if index == 0 {
          expect move.words == (footing.begins else "stand (see the problems)")
        } else {
          expect footing.begins is none
        }

        if index == 0 or beat.beat == 1 { expect move.times.get(index) == time_of(beat) }
      }

      done += move.feet.size
      ending = move.ending.split_text(", ").list()
      expect_pose(
        ending[0],
        ending[1].trim_prefix("facing "),
        dancer,
        frames[done - 1].action(dancer).after,
      )
      free = beats[done - 1].dancers[dancer - 1].free
      expect ending[2..].join("") == if free is some(foot) { "{foot.name} free" } else { "" }
    }

    expect done == beats.size
  }
}

test "a crib sheet is the same by itself as among the six" (sample: Sample, dancer: Dancer) {
  alone = sample.report(:crib("{dancer}")).text
  sheet = alone.cut_text("\nD (Vale): ").0
  expect sheet.starts_with("D (Vale): crib sheet for {sample.team.label(dancer)}\n")
  expect sample.report(:crib(none)).text.contains("{sheet}\nD (Vale): ")
}

test "the table has every dancer on every beat that's asked for" (
  sample: Sample,
  excerpt: Excerpt,
) {
  (beats, frames) = (model.dance(sample), frames_of(sample))
  text = sample.report(:beats(excerpt.bars())).text
  lines = text.cut_text("\nD (Vale): ").0.lines()
  rows = lines.filter(line => line.contains("  ") and not line.starts_with("bar.beat"))
  var done = 0
  for index, beat in beats {
    if not excerpt.has(beat) { continue }

    for dancer in 1..=6 {
      cells = rows[done].split_text("  ").map(cell => "{cell.trim()}")
      [label, _, feet, free, facing, place] =
        cells[1..].filter(cell => cell != "") else panic("'{rows[done]}' isn't a row")
      footing = beat.dancers[dancer - 1]
      expect cells[0] == if dancer == 1 { time_of(beat) } else { "" }
      expect label == sample.team.label(dancer)
      expect feet == footing.feet and Hand.from_name(free) == footing.free
      expect_pose(place, facing, dancer, frames[index].action(dancer).after)
      done += 1
    }
  }

  expect done == rows.size
}
