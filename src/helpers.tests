// What the tests of several modules share.
import ./book
import ./dancers { Dancer }
import ./passages { Passage }
import ./poses { Pose }
import ./report { Report, Request, View }

pub fn report_on(
  source: Str,
  view: View = :problems_only,
  dance: Text? = none,
  side: Text? = none,
) -> Report {
  report.write(book.read(source), Request { view, dance, side })
}

// Dances a file's first dance, as the side at this position in the file dances it.
pub fn first_dance(source: Str, side: Size = 0) -> List<Passage> {
  written = book.read(source)
  passages.set_to_music(written, written.sides[side], written.dances[0])
}

// Dances these lines, the first of which is line 3 of its file.
pub fn danced(lines: [Str]) -> List<Passage> {
  first_dance("""
    dance Test:
      tune: Test
      {lines.join("\n  ")}
    tune Test:
      A: 1 bar
      A2: 1 bar
      B: 2 bars
      Slow: 2 bars of 3 beats
    step double: step step step hop
    step single: step hop
    step stamp: left
    step wave: hold "hankies"
    figure uneven: together:
      tops: double
      bottoms: double x2
    figure move on: together:
      1: single, to place 2
      2: single, to place 4
      3: single, to place 1
      4: single, to place 6
      5: single, to place 3
      6: single, to place 5
    """)
}

pub fn last_pose(lines: [Str], dancer: Dancer) -> Pose {
  frames = danced(lines).flat_map(passage => passage.frames)
  frames[frames.size - 1].action(dancer).after
}

// Where the columns of a crib sheet begin.
pub type Columns { time: Size, dance: Size, feet: Size, ending: Size }

pub fn Columns.new(header: Str) -> Columns {
  edges = ["bar.beat", "dance", "feet", "ending"].map(name => {
    header.find_bytes(name) else panic("no column for {name}")
  })

  Columns { time: edges[0], dance: edges[1], feet: edges[2], ending: edges[3] }
}

// One line of a crib sheet. A cell keeps any spaces at its start, so that a test sees its indent.
pub data Cells { time: Text, dance: Text, feet: Text, ending: Text }

pub fn Columns.cut(self, line: Str) -> Cells {
  padded = line.pad_end(@ending)
  Cells {
    time: padded[@time..@dance].trim_end(),
    dance: padded[@dance..@feet].trim_end(),
    feet: padded[@feet..@ending].trim_end(),
    ending: padded[@ending..],
  }
}
