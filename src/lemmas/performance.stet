// Proves what a teacher relies on in any performance.
part of performance

// Each beat begins with the place, facing and free foot that the one before ended with.
pub proof fn beats_follow_on(
  frames: [Frame],
  cues: [Cue],
  opening: [Pose],
  beat: Int,
  dancer: Dancer,
) {
  require is_performance(frames, cues, opening), 0 <= beat < frames.size

  claim frames[beat].actions[dancer - 1].before == pose_at(frames, opening, beat, dancer)
}

// A move that's a dancer's only instruction as it begins is danced on each of its beats that the
// music has room for, with its footfall, place and facing.
pub proof fn sole_instruction_is_danced(
  frames: [Frame],
  cues: [Cue],
  opening: [Pose],
  index: Size,
  beat: Size,
) {
  require is_performance(frames, cues, opening), beat < frames.size, index < cues.size

  spec cue = cues[index]

  require instructs(cue, cue.number, beat), instruction_count(cues, cue.number, cue.start) == 1

  spec dancer = frames[beat].numbers.holder(cue.number)
  spec action = frames[beat].actions[dancer - 1]
  claim action.cue == index
  claim dances(
    action,
    cue.move,
    beat - cue.start,
    outset_at(frames, opening, cue.start, dancer, frames[beat].numbers),
  )

  sole_instruction_is_chosen(cues, index, cue.number, beat)
}

proof fn sole_instruction_is_chosen(cues: [Cue], index: Size, number: Number, beat: Int) {
  require index < cues.size, instructs(cues[index], number, beat)
  require instruction_count(cues, number, cues[index].start) == 1

  claim chosen_cue(cues, number, beat) == index

  if beat > cues[index].start { sole_instruction_is_chosen(cues, index, number, beat - 1) }
}

// Whoever begins a move still holds its number on each of its later beats.
pub proof fn numbers_last_through_a_move(
  frames: [Frame],
  figure: Score,
  held: Numbers,
  index: Size,
  beat: Size,
) {
  require follows_renumbers(frames, figure.renumbers, held), beat < frames.size
  require index < figure.cues.size

  spec cue = figure.cues[index]

  require instructs(cue, cue.number, beat)

  claim frames[beat].numbers == frames[cue.start].numbers

  if beat > cue.start {
    numbers_last_through_a_move(frames, figure, held, index, beat - 1)
  }
}

proof fn performance_goes_on(frames: [Frame], next: Frame, cues: [Cue], opening: [Pose]) {
  require is_performance(frames, cues, opening)
  require every dancer: Dancer {
    is_next_action(next.actions[dancer - 1], dancer, next.numbers, frames, cues, opening)
  }

  claim is_performance(frames + [next], cues, opening)
}
