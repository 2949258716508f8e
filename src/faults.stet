// Decides what's wrong on one beat of a passage.
import ./collisions { collide, ever_share_a_spot }
import ./dancers { Dancer, everyone }
import ./passages { Passage }
import ./performance { Action, Frame }
import ./score { end_of, instruction_count }

pub type Fault =
  | no_instruction(Dancer)
  | several_instructions(Dancer)
  | wrong_foot(Dancer)
  | one_spot(Dancer, Dancer)  // the lower number first
  | overrun

// What each fault means, in terms of the score and of where the dancers go.
pub spec fn is_real(passage: Passage, beat: Int, fault: Fault) -> Bool {
  opaque

  frame = passage.frames.get(beat) else return false
  music = passage.phrase.bars * passage.phrase.beats_per_bar
  match fault {
    :no_instruction(dancer) =>
      instruction_count(passage.score.cues, frame.numbers.held_by(dancer), beat) == 0
    :several_instructions(dancer) =>
      instruction_count(passage.score.cues, frame.numbers.held_by(dancer), beat) > 1
    :wrong_foot(dancer) => {
      action = frame.actions[dancer - 1]
      (action.footfall, action.before.free) is (:left, some(:right)) | (:right, some(:left))
    }
    :one_spot(a, b) => a < b and paths_meet(frame.actions[a - 1], frame.actions[b - 1])
    :overrun => beat + 1 == music and any cue in passage.score.cues { end_of(cue) > music }
  }
}

pub spec fn is_faultless(passages: [Passage]) -> Bool {
  every passage in passages { has_no_fault(passage) }
}

pub spec fn has_no_fault(passage: Passage) -> Bool {
  opaque

  every beat: Size, fault: Fault { not is_real(passage, beat, fault) }
}

spec fn paths_meet(a: Action, b: Action) -> Bool {
  ever_share_a_spot(b.before.at.minus(a.before.at), b.after.at.minus(a.after.at))
}

pub fn faults_at(passage: Passage, beat: Size) -> List<Fault> {
  require beat < passage.frames.size

  // No fault is missed, and there's no false alarm.
  claim every fault: Fault { result.has(fault) == is_real(passage, beat, fault) }

  candidates = every_fault()
  var found = List<Fault>()
  for candidate in candidates {
    if has_fault(passage, beat, candidate) { found.push(candidate) }
  }

  found
}

// If no timing fault is found, every move that was written is danced, on every one of its beats.
pub proof fn no_move_is_lost_unnoticed(passage: Passage, index: Size, beat: Size) {
  require every other: Size, dancer: Dancer {
    not is_real(passage, other, :overrun)
      and not is_real(passage, other, :several_instructions(dancer))
  }

  require index < passage.score.cues.size

  spec cue = passage.score.cues[index]

  require cue.start <= beat < cue.start + cue.move.footfalls.size

  claim beat < passage.frames.size
    and passage.frames[beat].actions[passage.frames[beat].numbers.holder(cue.dancer) - 1].cue
      == index

  prove not is_real(passage, passage.frames.size - 1, :overrun)
  prove not is_real(
    passage,
    cue.start,
    :several_instructions(passage.numbers_on(cue.start).holder(cue.dancer)),
  )
  performance.sole_instruction_is_danced(
    passage.frames, passage.score.cues, passage.opening, index, beat,
  )
}

fn every_fault() -> List<Fault> {
  claim every fault: Fault { result.has(fault) }

  everyone.map(dancer => Fault.no_instruction(dancer))
    + everyone.map(dancer => Fault.several_instructions(dancer))
    + everyone.map(dancer => Fault.wrong_foot(dancer))
    + everyone.flat_map(a => everyone.map(b => Fault.one_spot(a, b)))
    + [Fault.overrun]
}

fn has_fault(passage: Passage, beat: Size, fault: Fault) -> Bool {
  claim result == is_real(passage, beat, fault)

  frame = passage.frames[beat]
  match fault {
    :no_instruction(dancer) => frame.action(dancer).given.is_empty()
    :several_instructions(dancer) => frame.action(dancer).given.size > 1
    :wrong_foot(dancer) => frame.action(dancer).wrong_foot() is not none
    :one_spot(a, b) => a < b and meet(frame.action(a), frame.action(b))
    :overrun => beat == passage.frames.size - 1 and passage.score.beats > passage.frames.size
  }
}

fn meet(a: Action, b: Action) -> Bool {
  collide(b.before.at.minus(a.before.at), b.after.at.minus(a.after.at))
}

// Dancers who are apart as a beat begins meet anew, even if they also met during the beat before.
pub fn is_new_meeting(fault: Fault, frame: Frame) -> Bool {
  claim result == (fault is :one_spot(a, b) and begin_apart(frame, a, b))

  :one_spot(a, b) = fault else return false
  way = frame.action(b).before.at.minus(frame.action(a).before.at)
  not collide(way, way)
}

pub spec fn meeting_begins(passage: Passage, beat: Int, fault: Fault) -> Bool {
  frame = passage.frames.get(beat) else return false
  is_real(passage, beat, fault) and fault is :one_spot(a, b) and begin_apart(frame, a, b)
}

spec fn begin_apart(frame: Frame, a: Dancer, b: Dancer) -> Bool {
  x = frame.actions[b - 1].before.at.x - frame.actions[a - 1].before.at.x
  y = frame.actions[b - 1].before.at.y - frame.actions[a - 1].before.at.y
  x * x + y * y >= 50 * 50
}
