// A figure written out in full: who begins which move, on which beat. Scores combine in sequence,
// together and mirrored.
import ./dancers { Number, everyone, odds, partner }
import ./moves { Move }
import ./names { Name }

pub data Cue {
  number: Number,  // the move is for whoever holds this
  start: Size,     // in beats, from 0
  move: Move,
  line: Int,                  // where the move is written
  figure: Name,               // the outermost figure that it's part of, or else its step
  is_mirrored: Bool = false,  // whether that figure is danced mirrored
}

pub fn Cue.end(self) -> Int { @start + @move.beats() }
pub fn Cue.covers(self, beat: Int) -> Bool { @start <= beat < @end() }

fn Cue.mirrored(self) -> Cue {
  Cue { ..self, number: partner(@number), move: @move.mirrored(), is_mirrored: not @is_mirrored }
}

// The line of each `renumber`, by how many beats come before it.
pub type Renumbers = Map<Int, Int>

// A score says only what was written, so it may give a number no cue on some beat, or several.
pub type Score {
  pub readonly beats: Size,
  pub readonly cues: List<Cue>,
  pub readonly renumbers: Renumbers = Map(),
}
  // No move goes on past the score's length, so none can be cut off without an overrun.
  claim every cue in @cues { end_of(cue) <= @beats }
  // Nor is it longer than its moves need, so there's no overrun unless one is cut off.
  claim @beats == 0 or any cue in @cues { end_of(cue) == @beats }
  claim every cue in @cues { cue.move.circles_at_most_an_eighth_a_beat() }
  // No `renumber` comes in the middle of a move, where it would hand the rest to someone else.
  claim every beat, _ in @renumbers {
    0 <= beat <= @beats and every cue in @cues { not cue.start < beat < end_of(cue) }
  }

pub spec fn end_of(cue: Cue) -> Int { cue.start + cue.move.footfalls.size }

pub spec fn instructs(cue: Cue, number: Int, beat: Int) -> Bool {
  cue.number == number and cue.start <= beat < end_of(cue)
}

pub spec fn instruction_count(cues: [Cue], number: Int, beat: Int) -> Int {
  cues.count(cue => instructs(cue, number, beat))
}

pub fn Score.empty() -> Score {
  claim result.beats == 0 and result.cues.is_empty() and result.renumbers.is_empty()

  Score { beats: 0, cues: [] }
}

pub fn Score.renumber(line: Int) -> Score {
  claim result.beats == 0 and result.cues.is_empty() and result.renumbers.get(0) == line

  var renumbers: Renumbers = Map()
  renumbers[0] = line
  Score { beats: 0, cues: [], renumbers }
}

pub fn Score.of(move: Move, line: Int) -> Score {
  proved require move.circles_at_most_an_eighth_a_beat()

  claim result.beats == move.footfalls.size and result.renumbers.is_empty()
  claim every cue in result.cues { cue.start == 0 and cue.move == move }
  claim every number: Number, beat: Size {
    instruction_count(result.cues, number, beat) == if beat < result.beats { 1 } else { 0 }
  }

  Score {
    beats: move.beats(),
    cues: everyone.map(number => Cue { number, start: 0, move, line, figure: move.step }),
  }
}

pub fn Score.add_after(edit self, next: Score) {
  claim @beats == old @beats + next.beats

  // Every move is kept, and the new ones wait for just as long as the score lasted.
  claim @cues.size == old @cues.size + next.cues.size and (old @cues).is_prefix_of(@cues)
  claim every index, cue in next.cues { is_delayed(@cues[old @cues.size + index], cue, old @beats) }

  // So is every `renumber`, except that two with no beat between them count as the first.
  claim every beat: Size {
    @renumbers.get(beat) == ((old @renumbers).get(beat) else next.renumbers.get(beat - old @beats))
  }

  for cue in next.cues { @cues.push(Cue { ..cue, start: @beats + cue.start }) }
  for beat, line in next.renumbers {
    invariant every other: Size {
      added = if _rest.has(other - @beats) { none } else { next.renumbers.get(other - @beats) }
      @renumbers.get(other) == ((old @renumbers).get(other) else added)
    }

    if not @renumbers.has(@beats + beat) { @renumbers[@beats + beat] = line }
  }

  @beats += next.beats
}

spec fn is_delayed(later: Cue, cue: Cue, beats: Int) -> Bool {
  later.start == cue.start + beats and later == Cue { ..cue, start: later.start }
}

pub fn Score.add_alongside(edit self, other: Score) {
  proved require @renumbers.is_empty(), other.renumbers.is_empty()

  claim @beats == max(old @beats, other.beats) and @cues == old @cues + other.cues

  @cues.extend(other.cues)
  @beats = max(@beats, other.beats)
}

pub fn Score.repeated(self, times: Int) -> Score {
  require times >= 0

  claim result.beats == times * @beats and result.cues.size == times * @cues.size
  claim every time in 0..times {
    every index, cue in @cues {
      is_delayed(result.cues[time * @cues.size + index], cue, time * @beats)
    }
  }

  claim every beat: Size {
    result.renumbers.has(beat) == any time in 0..times { @renumbers.has(beat - time * @beats) }
  }

  var whole = Score.empty()
  for _ in 0..times { whole.add_after(self) }
  whole
}

// Keeps just these numbers' parts, on the beats that they had, and ends with the last of those.
pub fn Score.only(self, cast: [Number]) -> Score {
  proved require @renumbers.is_empty()

  claim result.beats <= @beats and result.renumbers.is_empty()
  claim every cue in result.cues { @cues.has(cue) }
  claim every number: Number, beat: Size {
    instruction_count(result.cues, number, beat)
      == if cast.has(number) { instruction_count(@cues, number, beat) } else { 0 }
  }

  cues = @cues.filter(cue => cast.has(cue.number))
  Score { beats: cues.map(cue => cue.end()).max() else 0, cues }
}

// Reflects the score in the set's centre line, so that each number does the mirror image of what
// its partner did.
pub fn Score.mirrored(self) -> Score {
  claim result.beats == @beats and result.renumbers == @renumbers
  claim mirrors(result.cues, @cues)

  Score { ..self, cues: @cues.map(cue => cue.mirrored()) }
}

pub spec fn mirrors(images: [Cue], cues: [Cue]) -> Bool {
  images.size == cues.size and every index, cue in cues {
    image = images[index]
    image.number == partner(cue.number)
      and image.start == cue.start
      and image.move.mirrors(cue.move)
  }
}

// Mirroring a figure twice gives back the original.
pub proof fn mirroring_twice_restores(score: Score) {
  claim score.mirrored().mirrored() == score

  prove every cue in score.cues { cue.mirrored().mirrored() == cue } by {
    moves.mirroring_twice_restores(cue.move)
  }
}

// The odds dance their own parts, and the evens dance the mirror image of those.
pub fn Score.with_partners_mirroring(self) -> Score {
  proved require @renumbers.is_empty()

  claim result.beats == @only(odds).beats
  claim result.cues == @only(odds).cues + @only(odds).mirrored().cues

  var both = @only(odds)
  both.add_alongside(both.mirrored())
  both
}

// Tells everyone who has no part in the score to stand for the whole of it.
pub fn Score.stand_others(edit self, line: Int) {
  proved require @renumbers.is_empty()

  claim @beats == old @beats

  // Whoever had no part has one instruction on each beat, and nobody else is given any more.
  claim every number: Number, beat: Size {
    is_idle = not (old @cues).any(cue => cue.number == number)
    instruction_count(@cues, number, beat)
      == if is_idle and beat < @beats { 1 } else { instruction_count(old @cues, number, beat) }
  }

  // Every move is kept, and the new ones only stand.
  claim (old @cues).is_prefix_of(@cues)
  claim every cue in @cues[old @cues.size..] {
    cue.move.manner == moves.Manner {}
      and every footfall in cue.move.footfalls { footfall is :stand }
  }

  others = everyone.filter(number => not @cues.any(cue => cue.number == number))
  @add_alongside(Score.of(moves.stand.danced(@beats, :left), line).only(others))
}

pub fn Score.name_as(edit self, figure: Str) {
  // Nothing that's danced changes.
  claim @beats == old @beats and @cues.size == old @cues.size and @renumbers == old @renumbers
  claim every index, cue in old @cues {
    named = @cues[index]
    named.number == cue.number and named.start == cue.start and named.move == cue.move
  }

  for edit cue in @cues {
    cue.figure = :defined(figure)
    cue.is_mirrored = false
  }
}

// Names each figure once. Standing is only worth a mention if there's nothing else.
pub fn figure_names(cues: [Cue]) -> List<Text> {
  var found = Set<Text>()
  for cue in cues {
    :defined(figure) = cue.figure else continue
    found.add(if cue.is_mirrored { "{figure} (mirrored)" } else { figure })
  }

  if found.is_empty() and not cues.is_empty() { [Name.stand.spelled()] } else { found.keys() }
}
