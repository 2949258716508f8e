// Follows all six dancers through a score, one beat at a time.
part lemmas/performance, lemmas/reflection

import ./dancers { Dancer, Number, everyone, partner }
import ./feet { Footfall }
import ./floor { Hand, Point }
import ./moves { Move }
import ./numbers { Numbers, twin }
import ./poses { Outset, Pose, Progress }
import ./score { Cue, Renumbers, Score, instruction_count, instructs, mirrors }

// One dancer's beat. Cues are named by their positions in the score.
pub data Action {
  given: List<Size>,  // every cue that's meant for this dancer on this beat
  cue: Size?,         // the one that's danced, or none if the dancer stands for want of one
  footfall: Footfall,
  before: Pose,
  after: Pose,
}

pub fn Action.wrong_foot(self) -> Hand? { @footfall.wrong_foot(@before.free) }

// One beat of the whole set, with exactly one action for each dancer.
pub data Frame { actions: List<Action>, numbers: Numbers } where actions.size == 6

pub fn Frame.action(self, dancer: Dancer) -> read Action { @actions[dancer - 1] }

pub fn Frame.spots_before(self) -> List<Point> { @actions.map(action => action.before.at) }
pub fn Frame.spots_after(self) -> List<Point> { @actions.map(action => action.after.at) }

pub data OffTheFloor { dancer: Dancer, line: Int }

// Dances the cues for as long as the music lasts. `opening` has the dancers' poses in their order,
// and `held` the numbers that they come with.
pub fn perform(
  cues: [Cue],
  renumbers: Renumbers,
  beats: Size,
  opening: [Pose],
  held: Numbers,
) -> List<Frame> {
  require opening.size == 6

  claim if succeeds { result.size == beats }

  // No instruction is lost or made up.
  claim if succeeds {
    every beat in 0..beats { has_every_cue(result[beat], cues, beat) }
  }

  claim if succeeds { is_performance(result, cues, opening) }
  claim if succeeds { follows_renumbers(result, renumbers, held) }

  given = everyone.map(number => cues_by_beat(cues, number, beats))
  var frames = List<Frame>()
  for beat in 0..beats {
    invariant frames.size == beat
    invariant every done in 0..beat { has_every_cue(frames[done], cues, done) }
    invariant is_performance(frames, cues, opening)
    invariant follows_renumbers(frames, renumbers, held)

    past = Past { opening, frames }
    earlier = frames.last()?.numbers else held
    numbers = if renumbers.has(beat) { earlier.renumbered(past.spots()) } else { earlier }
    actions = everyone.map(dancer => {
      past.next_action(dancer, numbers, cues, given[numbers.held_by(dancer) - 1][beat])
    })

    frame = Frame { actions, numbers }
    proof performance_goes_on(frames, frame, cues, opening)
    prove if renumbers.has(beat) { frame.spots_before() == past.spots() }
    frames.push(frame)
  }

  frames
}

pub spec fn has_every_cue(frame: Frame, cues: [Cue], beat: Int) -> Bool {
  every index, action in frame.actions {
    action.given.size == instruction_count(cues, frame.numbers.held_by(index + 1), beat)
  }
}

// Numbers change only at a `renumber`, and then go by where the dancers are.
pub spec fn follows_renumbers(frames: [Frame], renumbers: Renumbers, held: Numbers) -> Bool {
  every beat, frame in frames {
    earlier = if beat == 0 { held } else { frames[beat - 1].numbers }
    if renumbers.has(beat) {
      frame.numbers.is_renumbering_of(earlier, frame.spots_before())
    } else {
      frame.numbers == earlier
    }
  }
}

// Whether these beats are what the cues ask for, from these opening poses.
pub spec fn is_performance(frames: [Frame], cues: [Cue], opening: [Pose]) -> Bool {
  opening.size == 6 and every beat, frame in frames {
    every dancer: Dancer {
      is_next_action(
        frame.actions[dancer - 1],
        dancer,
        frame.numbers,
        frames[..beat],
        cues,
        opening,
      )
    }
  }
}

// A dancer begins where they were left, and does this beat of their number's move, or else stands.
spec fn is_next_action(
  action: Action,
  dancer: Dancer,
  numbers: Numbers,
  past: [Frame],
  cues: [Cue],
  opening: [Pose],
) -> Bool {
  opaque

  require opening.size == 6

  beat = past.size
  if action.before != pose_at(past, opening, beat, dancer) { return false }

  index = chosen_cue(cues, numbers.held_by(dancer), beat)
    else return action.cue is none and stands_still(action)
  cue = cues[index]
  action.cue == index
    and dances(
      action,
      cue.move,
      beat - cue.start,
      outset_at(past, opening, cue.start, dancer, numbers),
    )
}

// The move that this number's holder is in the middle of, or else the first of those that begin on
// this beat.
spec fn chosen_cue(cues: [Cue], number: Number, beat: Int) -> Int? {
  // Nobody dances a move that wasn't meant for them on this beat.
  claim if result is some(index) {
    0 <= index < cues.size and instructs(cues[index], number, beat)
  }

  if beat > 0
      and chosen_cue(cues, number, beat - 1) is some(begun)
      and instructs(cues[begun], number, beat) {
    return begun
  }

  cues.find_where(cue => cue.start == beat and instructs(cue, number, beat))
}

// A dancer's pose once this many beats have been danced.
pub spec fn pose_at(frames: [Frame], opening: [Pose], beat: Int, dancer: Dancer) -> Pose {
  require opening.size == 6, 0 <= beat <= frames.size

  if beat == 0 { opening[dancer - 1] } else { frames[beat - 1].actions[dancer - 1].after }
}

spec fn outset_at(
  frames: [Frame],
  opening: [Pose],
  beat: Int,
  dancer: Dancer,
  numbers: Numbers,
) -> Outset {
  require opening.size == 6, 0 <= beat <= frames.size

  own = pose_at(frames, opening, beat, dancer)
  number = numbers.held_by(dancer)
  partner_exact = pose_at(frames, opening, beat, numbers.holder(partner(number))).exact
  Outset { number, exact: own.exact, bearing: own.bearing, partner_exact }
}

spec fn stands_still(action: Action) -> Bool {
  action.footfall == :stand and action.after == Pose { ..action.before, free: none }
}

// Whether the action has the footfall, place and facing of this beat of the move, counting from 0.
spec fn dances(action: Action, move: Move, beat: Int, outset: Outset) -> Bool {
  if not 0 <= beat < move.footfalls.size <= moves.max_beats { return false }

  progress = Progress { done: beat + 1, beats: move.footfalls.size }
  action.footfall == move.footfalls[beat]
    and action.after.free == action.footfall.frees(action.before.free, move.lead)
    and outset.reaches(action.after, move.manner, progress)
}

fn cues_by_beat(cues: [Cue], number: Number, beats: Size) -> List<List<Size>> {
  claim result.size == beats
  claim every beat in 0..beats { result[beat].size == instruction_count(cues, number, beat) }
  claim every beat in 0..beats { lists_cues(result[beat], cues, number, beat) }

  var given = List.filled(beats, List<Size>())
  for index, cue in cues {
    if cue.number == number { add_cue(edit given, index, cue) }
  }

  given
}

// Whether `given` has the positions of just those cues that are for this number and beat, in order.
spec fn lists_cues(given: [Size], cues: [Cue], number: Number, beat: Int) -> Bool {
  (every index in given { index < cues.size and instructs(cues[index], number, beat) })
    and (every index, cue in cues {
      if instructs(cue, number, beat) {
        any listed in given { listed == index }
      }
    })
    and every later in 0..given.size {
      every earlier in 0..later { given[earlier] < given[later] }
    }
}

fn add_cue(edit given: [List<Size>], index: Size, cue: Cue) {
  claim every beat in 0..given.size {
    given[beat] == if cue.covers(beat) { (old given)[beat] + [index] } else { (old given)[beat] }
  }

  for beat in min(cue.start, given.size)..min(cue.end(), given.size) { given[beat].push(index) }
}

// The beats that have been danced so far.
type Past { opening: [Pose], frames: [Frame] }

fn Past.pose_before(self, beat: Size, dancer: Dancer) -> Pose {
  if beat == 0 { @opening[dancer - 1] } else { @frames[beat - 1].action(dancer).after }
}

fn Past.spots(self) -> List<Point> {
  everyone.map(dancer => @pose_before(@frames.size, dancer).at)
}

// A dancer finishes the move that they've begun, and never joins one partway through.
fn Past.next_cue(self, number: Number, cues: [Cue], given: [Size]) -> Size? {
  proved require is_performance(@frames, cues, @opening),
    lists_cues(given, cues, number, @frames.size)

  claim if result is some(index) { given.has(index) }
  claim result == chosen_cue(cues, number, @frames.size)

  if @frames.last() is some(frame)
      and frame.action(frame.numbers.holder(number)).cue is some(begun)
      and given.has(begun) {
    return begun
  }

  given.first_where(index => cues[index].start == @frames.size)
}

fn Past.next_action(self, dancer: Dancer, numbers: Numbers, cues: [Cue], given: [Size]) -> Action {
  proved require is_performance(@frames, cues, @opening),
    lists_cues(given, cues, numbers.held_by(dancer), @frames.size)

  claim if succeeds { result.given == given }
  claim if succeeds {
    result.before == pose_at(@frames, @opening, @frames.size, dancer)
  }

  claim if succeeds {
    is_next_action(result, dancer, numbers, @frames, cues, @opening)
  }

  before = @pose_before(@frames.size, dancer)
  number = numbers.held_by(dancer)
  index = @next_cue(number, cues, given) else return Action {
    given,
    cue: none,
    footfall: :stand,
    before,
    after: Pose { ..before, free: none },
  }

  cue = cues[index]
  first = @pose_before(cue.start, dancer)
  partner_exact = @pose_before(cue.start, numbers.holder(partner(number))).exact
  outset = Outset { number, exact: first.exact, bearing: first.bearing, partner_exact }
  progress = Progress { done: @frames.size - cue.start + 1, beats: cue.move.beats() }
  footfall = cue.move.footfalls[progress.done - 1]
  exact = outset.place_after(cue.move.manner, progress)
  at = exact.rounded()
  if not at.is_on_floor() { fail OffTheFloor { dancer, line: cue.line } }

  after = Pose {
    at,
    exact,
    bearing: outset.bearing_after(cue.move.manner, progress),
    free: footfall.frees(before.free, cue.move.lead),
  }

  Action { given, cue: index, footfall, before, after }
}
