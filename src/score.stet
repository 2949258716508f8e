// A figure written out in full: who begins which move, on which beat. Scores combine in sequence,
// together and mirrored.
import ./dancers { Dancer, everyone, odds, partner }
import ./moves { Move }

pub data Cue {
  dancer: Dancer,
  start: Size,  // in beats, from 0
  move: Move,
  line: Int,                  // where the move is written
  figure: Text,               // the outermost figure that it's part of, or else its step
  is_mirrored: Bool = false,  // whether that figure is danced mirrored
}

pub fn Cue.end(self) -> Int { @start + @move.beats() }
pub fn Cue.covers(self, beat: Int) -> Bool { @start <= beat < @end() }

fn Cue.mirrored(self) -> Cue {
  Cue { ..self, dancer: partner(@dancer), move: @move.mirrored(), is_mirrored: not @is_mirrored }
}

// A score says only what was written, so it may give a dancer no cue on some beat, or several.
pub data Score { beats: Size = 0, cues: List<Cue> = [] }

pub fn Score.of(move: Move, line: Int) -> Score {
  Score {
    beats: move.beats(),
    cues: everyone.map(dancer => Cue { dancer, start: 0, move, line, figure: move.step }),
  }
}

pub fn Score.add_after(edit self, next: Score) {
  claim @beats == old @beats + next.beats

  for cue in next.cues { @cues.push(Cue { ..cue, start: @beats + cue.start }) }
  @beats += next.beats
}

pub fn Score.add_alongside(edit self, other: Score) {
  @cues.extend(other.cues)
  @beats = max(@beats, other.beats)
}

pub fn Score.repeated(self, times: Int) -> Score {
  var whole = Score {}
  for _ in 0..times { whole.add_after(self) }
  whole
}

// Keeps just these dancers' parts.
pub fn Score.only(self, cast: [Dancer]) -> Score {
  Score { beats: @beats, cues: @cues.filter(cue => cast.has(cue.dancer)) }
}

// Reflects the score in the set's centre line, so that each dancer does the mirror image of what
// their partner did.
pub fn Score.mirrored(self) -> Score {
  Score { beats: @beats, cues: @cues.map(cue => cue.mirrored()) }
}

// Mirroring a figure twice gives back the original.
pub proof fn mirroring_twice_restores(score: Score) {
  claim score.mirrored().mirrored() == score

  prove every cue in score.cues { cue.mirrored().mirrored() == cue } by {
    moves.mirroring_twice_restores(cue.move)
  }
}

// The odds dance their own parts, and the evens dance the mirror image of those.
pub fn Score.with_partners_mirroring(self) -> Score {
  var both = @only(odds)
  both.add_alongside(both.mirrored())
  both
}

// Tells everyone who has no part in the score to stand for the whole of it.
pub fn Score.stand_others(edit self, line: Int) {
  others = everyone.filter(dancer => not @cues.any(cue => cue.dancer == dancer))
  @add_alongside(Score.of(moves.stand(@beats), line).only(others))
}

pub fn Score.name_as(edit self, figure: Str) {
  for edit cue in @cues {
    cue.figure = figure
    cue.is_mirrored = false
  }
}

// Names each figure once. Standing is only worth a mention if there's nothing else.
pub fn figure_names(cues: [Cue]) -> List<Text> {
  var names = Set<Text>()
  for cue in cues {
    if cue.figure != "stand" {
      names.add(if cue.is_mirrored { "{cue.figure} (mirrored)" } else { cue.figure })
    }
  }

  if names.is_empty() and not cues.is_empty() { ["stand"] } else { names.keys() }
}
