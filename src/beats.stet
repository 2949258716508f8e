// A table of every dancer on every beat.
import unicode
import ./book { Side }
import ./dancers { everyone }
import ./passages { Bars, Passage }
import ./wording { describe_facing, describe_place, footwork }

pub fn write(passages: [Passage], side: Side, bars: Bars) -> Text {
  var sheet = ""
  for passage in passages {
    (first, end) = passage.beats_in(bars) else continue
    var rows: List<List<Text>> = [["bar.beat", "dancer", "step", "feet", "free", "facing", "place"]]
    for beat in first..end { rows.append(beat_rows(passage, side, beat)) }
    sheet.add("\n{passage.heading(passage.score.cues)}\n{unicode.format_table(rows, [])}")
  }

  sheet
}

fn beat_rows(passage: Passage, side: Side, beat: Size) -> List<List<Text>> {
  frame = passage.frames[beat]
  everyone.map(dancer => {
    action = frame.action(dancer)
    number = frame.numbers.held_by(dancer)
    row: List<Text> = [
      if dancer == 1 { passage.time_of(beat).short() } else { "" },
      side.label_as(dancer, frame.numbers),
      if action.cue is some(index) {
        passage.score.cues[index].move.step.spelled()
      } else {
        "(none)"
      },
      footwork(action),
      if action.after.free is some(foot) { foot.name } else { "either" },
      describe_facing(number, action.after),
      describe_place(number, action.after.at),
    ]

    row
  })
}
