// Follows all six dancers through a score, one beat at a time.
import ./dancers { Dancer, everyone, partner }
import ./feet { Footfall }
import ./floor { Hand }
import ./poses { Outset, Pose, Progress }
import ./score { Cue, instruction_count }

// One dancer's beat. Cues are named by their positions in the score.
pub data Action {
  given: List<Size>,  // every cue that's meant for this dancer on this beat
  cue: Size?,         // the one that's danced, or none if the dancer stands for want of one
  footfall: Footfall,
  before: Pose,
  after: Pose,
}

pub fn Action.wrong_foot(self) -> Hand? { @footfall.wrong_foot(@before.free) }

// One beat of the whole set, with exactly one action for each dancer.
pub data Frame { actions: List<Action> } where actions.size == 6

pub fn Frame.action(self, dancer: Dancer) -> read Action { @actions[dancer - 1] }

pub data OffTheFloor { dancer: Dancer, line: Int }

// Dances the cues for as long as the music lasts. `opening` has the dancers' poses in their order.
pub fn perform(cues: [Cue], beats: Size, opening: [Pose]) -> List<Frame> {
  require opening.size == 6

  claim if succeeds { result.size == beats }

  // No instruction is lost or made up.
  claim if succeeds {
    every beat in 0..beats { has_every_cue(result[beat], cues, beat) }
  }

  given = everyone.map(dancer => cues_by_beat(cues, dancer, beats))
  var frames = List<Frame>()
  for beat in 0..beats {
    invariant frames.size == beat
    invariant every done in 0..beat { has_every_cue(frames[done], cues, done) }

    past = Past { opening, frames }
    actions = everyone.map(dancer => past.next_action(dancer, cues, given[dancer - 1][beat]))
    frames.push(Frame { actions })
  }

  frames
}

pub spec fn has_every_cue(frame: Frame, cues: [Cue], beat: Int) -> Bool {
  every index, action in frame.actions {
    action.given.size == instruction_count(cues, index + 1, beat)
  }
}

fn cues_by_beat(cues: [Cue], dancer: Dancer, beats: Size) -> List<List<Size>> {
  claim result.size == beats
  claim every beat in 0..beats { result[beat].size == instruction_count(cues, dancer, beat) }

  var given = List.filled(beats, List<Size>())
  for index, cue in cues {
    if cue.dancer == dancer { add_cue(edit given, index, cue) }
  }

  given
}

fn add_cue(edit given: [List<Size>], index: Size, cue: Cue) {
  claim every beat in 0..given.size {
    given[beat].size == (old given)[beat].size + if cue.covers(beat) { 1 } else { 0 }
  }

  for beat in min(cue.start, given.size)..min(cue.end(), given.size) { given[beat].push(index) }
}

// The beats that have been danced so far.
type Past { opening: [Pose], frames: [Frame] }

fn Past.pose_before(self, beat: Size, dancer: Dancer) -> Pose {
  if beat == 0 { @opening[dancer - 1] } else { @frames[beat - 1].action(dancer).after }
}

// A dancer finishes the move that they've begun, and never joins one partway through.
fn Past.next_cue(self, dancer: Dancer, cues: [Cue], given: [Size]) -> Size? {
  claim if result is some(index) { given.has(index) }

  if @frames.last() is some(frame)
      and frame.action(dancer).cue is some(begun)
      and given.has(begun) {
    return begun
  }

  given.first_where(index => cues[index].start == @frames.size)
}

fn Past.next_action(self, dancer: Dancer, cues: [Cue], given: [Size]) -> Action {
  claim if succeeds { result.given == given }

  before = @pose_before(@frames.size, dancer)
  index = @next_cue(dancer, cues, given) else return Action {
    given,
    cue: none,
    footfall: :stand,
    before,
    after: Pose { ..before, free: none },
  }

  cue = cues[index]
  first = @pose_before(cue.start, dancer)
  partner_at = @pose_before(cue.start, partner(dancer)).at
  outset = Outset { dancer, at: first.at, facing: first.facing, partner_at }
  progress = Progress { done: @frames.size - cue.start + 1, beats: cue.move.beats() }
  footfall = cue.move.footfalls[progress.done - 1]
  at = outset.place_after(cue.move.manner, progress)
  if not at.is_on_floor() { fail OffTheFloor { dancer, line: cue.line } }

  after = Pose {
    at,
    facing: outset.facing_after(cue.move.manner, progress),
    free: footfall.frees(before.free, cue.move.lead),
  }

  Action { given, cue: index, footfall, before, after }
}
