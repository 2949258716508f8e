// Decides what's wrong on one beat of a passage.
import ./collisions { collide, ever_share_a_spot }
import ./dancers { Dancer, everyone }
import ./floor { Point }
import ./numbers { empty_places, has_empty_place }
import ./passages { Passage }
import ./performance { Action, Frame }
import ./score { end_of, instruction_count }

pub type Fault =
  | no_instruction(Dancer)
  | several_instructions(Dancer)
  | wrong_foot(Dancer)
  | one_spot(Dancer, Dancer)  // the lower number first
  | cannot_renumber(Edge)
  | overrun

// Which side of a beat a `renumber` is on. It's flagged on the beat that it comes after, unless it
// opens the phrase.
pub type Edge = before | after

// What each fault means, in terms of the score and of where the dancers go.
pub spec fn is_real(passage: Passage, beat: Int, fault: Fault) -> Bool {
  opaque

  frame = passage.frames.get(beat) else return false
  music = passage.phrase.bars * passage.phrase.beats_per_bar
  match fault {
    :no_instruction(dancer) =>
      instruction_count(passage.score.cues, frame.numbers.held_by(dancer), beat) == 0
    :several_instructions(dancer) =>
      instruction_count(passage.score.cues, frame.numbers.held_by(dancer), beat) > 1
    :wrong_foot(dancer) => {
      action = frame.actions[dancer - 1]
      (action.footfall, action.before.free) is (:left, some(:right)) | (:right, some(:left))
    }
    :one_spot(a, b) => a < b and paths_meet(frame.actions[a - 1], frame.actions[b - 1])
    :cannot_renumber(:before) =>
      beat == 0 and passage.score.renumbers.has(0) and has_empty_place(frame.spots_before())
    :cannot_renumber(:after) =>
      passage.score.renumbers.has(beat + 1) and has_empty_place(frame.spots_after())
    :overrun => beat + 1 == music and any cue in passage.score.cues { end_of(cue) > music }
  }
}

pub spec fn is_faultless(passages: [Passage]) -> Bool {
  every passage in passages { has_no_fault(passage) }
}

pub spec fn has_no_fault(passage: Passage) -> Bool {
  opaque

  every beat: Size, fault: Fault { not is_real(passage, beat, fault) }
}

spec fn paths_meet(a: Action, b: Action) -> Bool {
  ever_share_a_spot(b.before.at.minus(a.before.at), b.after.at.minus(a.after.at))
}

pub fn faults_at(passage: Passage, beat: Size) -> List<Fault> {
  require beat < passage.frames.size

  // No fault is missed, and there's no false alarm.
  claim every fault: Fault { result.has(fault) == is_real(passage, beat, fault) }

  candidates = every_fault()
  var found = List<Fault>()
  for candidate in candidates {
    if has_fault(passage, beat, candidate) { found.push(candidate) }
  }

  found
}

// If no timing fault is found, every move that was written is danced, on every one of its beats,
// by whoever holds its number as it begins.
pub proof fn no_move_is_lost_unnoticed(passage: Passage, index: Size, beat: Size) {
  require every other: Size, dancer: Dancer {
    not is_real(passage, other, :overrun)
      and not is_real(passage, other, :several_instructions(dancer))
  }

  require index < passage.score.cues.size

  spec cue = passage.score.cues[index]

  require cue.start <= beat < cue.start + cue.move.footfalls.size

  spec dancer = passage.numbers_on(cue.start).holder(cue.number)
  claim beat < passage.frames.size and passage.frames[beat].actions[dancer - 1].cue == index

  prove not is_real(passage, passage.frames.size - 1, :overrun)
  prove not is_real(passage, cue.start, :several_instructions(dancer))
  performance.numbers_last_through_a_move(
    passage.frames, passage.score, passage.numbers_before, index, beat,
  )
  performance.sole_instruction_is_danced(
    passage.frames, passage.score.cues, passage.opening, index, beat,
  )
}

// Unless the teacher is told, a `renumber` leaves nobody with a number that isn't her place's. If
// she is told, or there's no `renumber`, nobody's number changes.
pub proof fn no_renumber_fails_unnoticed(passage: Passage, beat: Size) {
  require beat < passage.frames.size

  spec frame = passage.frames[beat]
  claim if passage.score.renumbers.has(beat + 1)
      and not is_real(passage, beat, :cannot_renumber(:after)) {
    passage.numbers_on(beat + 1).match_places(frame.spots_after())
  } else {
    passage.numbers_on(beat + 1) == frame.numbers
  }

  claim if passage.score.renumbers.has(0) and not is_real(passage, 0, :cannot_renumber(:before)) {
    passage.numbers_on(0).match_places(passage.frames[0].spots_before())
  } else {
    passage.numbers_on(0) == passage.numbers_before
  }

  // Renumbering moves nobody.
  if passage.frames.get(beat + 1) is some(next) {
    prove every index in 0..6 { next.actions[index].before == frame.actions[index].after } by {
      performance.beats_follow_on(
        passage.frames,
        passage.score.cues,
        passage.opening,
        beat + 1,
        index + 1,
      )
    }

    prove next.spots_before() == frame.spots_after()
  }
}

fn every_fault() -> List<Fault> {
  claim every fault: Fault { result.has(fault) }

  everyone.map(dancer => Fault.no_instruction(dancer))
    + everyone.map(dancer => Fault.several_instructions(dancer))
    + everyone.map(dancer => Fault.wrong_foot(dancer))
    + everyone.flat_map(a => everyone.map(b => Fault.one_spot(a, b)))
    + [Fault.cannot_renumber(:before), Fault.cannot_renumber(:after), Fault.overrun]
}

fn has_fault(passage: Passage, beat: Size, fault: Fault) -> Bool {
  claim result == is_real(passage, beat, fault)

  frame = passage.frames[beat]
  match fault {
    :no_instruction(dancer) => frame.action(dancer).given.is_empty()
    :several_instructions(dancer) => frame.action(dancer).given.size > 1
    :wrong_foot(dancer) => frame.action(dancer).wrong_foot() is not none
    :one_spot(a, b) => a < b and meet(frame.action(a), frame.action(b))
    :cannot_renumber(edge) => renumber_beside(passage, beat, edge) is some(tried)
      and not empty_places(tried.spots).is_empty()
    :overrun => beat == passage.frames.size - 1 and passage.score.beats > passage.frames.size
  }
}

// A `renumber`, and where it finds the dancers.
pub data Renumber { line: Int, spots: List<Point> }

pub fn renumber_beside(passage: Passage, beat: Size, edge: Edge) -> Renumber? {
  frame = passage.frames[beat]
  renumbers = passage.score.renumbers
  match edge {
    :before if beat > 0 => none
    :before => Renumber { line: try renumbers.get(0), spots: frame.spots_before() }
    :after => Renumber { line: try renumbers.get(beat + 1), spots: frame.spots_after() }
  }
}

fn meet(a: Action, b: Action) -> Bool {
  collide(b.before.at.minus(a.before.at), b.after.at.minus(a.after.at))
}

// Dancers who are apart as a beat begins meet anew, even if they also met during the beat before.
// Nor does one `renumber` that can't be done carry on from another.
pub fn is_fresh(fault: Fault, frame: Frame) -> Bool {
  claim result
    == (fault is :cannot_renumber(_) or (fault is :one_spot(a, b) and begin_apart(frame, a, b)))

  if fault is :cannot_renumber(_) { return true }

  :one_spot(a, b) = fault else return false
  way = frame.action(b).before.at.minus(frame.action(a).before.at)
  not collide(way, way)
}

pub spec fn begins_afresh(passage: Passage, beat: Int, fault: Fault) -> Bool {
  frame = passage.frames.get(beat) else return false
  is_real(passage, beat, fault)
    and (fault is :cannot_renumber(_) or (fault is :one_spot(a, b) and begin_apart(frame, a, b)))
}

spec fn begin_apart(frame: Frame, a: Dancer, b: Dancer) -> Bool {
  x = frame.actions[b - 1].before.at.x - frame.actions[a - 1].before.at.x
  y = frame.actions[b - 1].before.at.y - frame.actions[a - 1].before.at.y
  x * x + y * y >= 50 * 50
}
