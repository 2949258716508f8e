// Draws the set from above, with the music at the top.
import ./dancers { everyone, home }
import ./floor { Point, nearest, pace }
import ./passages { Bars, Passage }
import ./performance { Frame }
import ./poses { Pose }

pub type Every = beat | bar | phrase

pub const legend = "The music is at the top. 1↑ is a dancer and their facing, + an empty place, and · the\npath since the last picture. Each picture is of the end of its bar.beat.\n"

const page_width = 100
const gutter = 1

// `frames` are the beats that led here from the last picture.
type Picture { caption: Text, poses: List<Pose>, frames: [Frame] }

pub fn write(passages: [Passage], every: Every, bars: Bars) -> Text {
  var sheet = ""
  for passage in passages {
    (first, end) = passage.beats_in(bars) else continue
    grid = Grid.covering(passage.frames[first..end])
    panels = pictures(passage, every, first, end).map(picture => grid.draw(picture))
    sheet.add("\n{passage.heading(passage.score.cues)}\n{side_by_side(panels)}")
  }

  sheet
}

fn pictures(passage: Passage, every: Every, first: Size, end: Size) -> List<Picture> {
  stride: Int = match every {
    :beat => 1
    :bar => passage.phrase.beats_per_bar
    :phrase => end - first
  }

  opening = passage.frames[first].actions.map(action => action.before)
  var taken: List<Picture> = [
    Picture { caption: "start", poses: opening, frames: passage.frames[..0] },
  ]
  for from in first..end by stride {
    last = from + stride - 1
    poses = passage.frames[last].actions.map(action => action.after)
    taken.push(Picture {
      caption: passage.time_of(last).short(),
      poses,
      frames: passage.frames[from..last + 1],
    })
  }

  taken
}

// The part of the floor that a phrase's pictures show. A character is about twice as tall as it's
// wide, so a row covers twice the distance of a column.
type Grid { column_width: Int, half_columns: Int, top_row: Int, bottom_row: Int }

fn Grid.covering(frames: [Frame]) -> Grid {
  var side = pace, top = home(1).y, bottom = home(6).y
  for frame in frames {
    for action in frame.actions {
      for at in [action.before.at, action.after.at] {
        side = max(side, at.x.abs())
        top = max(top, at.y)
        bottom = min(bottom, at.y)
      }
    }
  }

  // A phrase that ranges over more than a dozen paces is drawn smaller.
  column_width = pace / 4 * max(2 * side, top - bottom).ceil_div(12 * pace)
  Grid {
    column_width,
    half_columns: nearest(side, column_width) + 1,
    top_row: nearest(top, 2 * column_width),
    bottom_row: nearest(bottom, 2 * column_width),
  }
}

fn Grid.row(self, at: Point) -> Int { @top_row - nearest(at.y, 2 * @column_width) }
fn Grid.column(self, at: Point) -> Int { @half_columns + nearest(at.x, @column_width) }

type Canvas = List<List<Char>>

// Returns the lines of a picture in its box, which are all of one width.
fn Grid.draw(self, picture: Picture) -> List<Text> {
  blank_row = List.filled(2 * @half_columns + 2, Char(' '))
  var canvas: Canvas = List.filled(@top_row - @bottom_row + 1, blank_row)
  for frame in picture.frames {
    for action in frame.actions { @draw_path(edit canvas, action.before.at, action.after.at) }
  }

  for place in everyone.map(home) { canvas[@row(place)][@column(place)] = '+' }
  @draw_dancers(edit canvas, picture.poses)
  boxed(picture.caption, canvas)
}

fn Grid.draw_path(self, edit canvas: Canvas, from: Point, to: Point) {
  if from == to { return }

  way = to.minus(from)
  dots = max(way.x.abs(), way.y.abs()).ceil_div(@column_width)
  for dot in 0..dots {
    at = from.plus(way.scaled(dot, dots))
    canvas[@row(at)][@column(at)] = '·'
  }
}

// A dancer who would cover another is moved along to the right, so that all six always show.
fn Grid.draw_dancers(self, edit canvas: Canvas, poses: [Pose]) {
  var first_free = List.filled(canvas.size, 0)
  for dancer in everyone.sorted_by(dancer => poses[dancer - 1].at.x) {
    pose = poses[dancer - 1]
    row = @row(pose.at)
    column = max(@column(pose.at), first_free[row])
    first_free[row] = column + 2
    canvas[row].grow_to(column + 2, ' ')
    canvas[row][column] = Char('0' + u8(dancer))
    canvas[row][column + 1] = pose.bearing.nearest.arrow
  }
}

fn boxed(caption: Str, canvas: Canvas) -> List<Text> {
  var width = caption.size + 2
  for row in canvas { width = max(width, row.size) }

  var lines: List<Text> = ["┌ {caption} {"─".repeat(width - caption.size - 2)}┐"]
  for row in canvas {
    var line = "│"
    for c in row { line.push_char(c) }
    lines.push("{line}{" ".repeat(width - row.size)}│")
  }

  lines + ["└{"─".repeat(width)}┘"]
}

fn side_by_side(panels: [List<Text>]) -> Text {
  var widest = 0, text = ""
  for panel in panels { widest = max(widest, panel[0].char_count()) }
  for shelf in panels.chunks((page_width + gutter) / (widest + gutter)) {
    for row in 0..shelf[0].size {
      text.add("{shelf.map(panel => panel[row]).join(" ".repeat(gutter))}\n")
    }
  }

  text
}
