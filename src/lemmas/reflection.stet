// Proves that a whole mirrored figure looks like the original in a mirror.
part of performance

// If whoever holds each number begins as the reflection of its partner's holder, wherever that is,
// they stay so on every beat, through any `renumber`.
pub proof fn mirrored_figure_is_a_reflection(
  figure: Score,
  beats: Size,
  opening: [Pose],
  held: Numbers,
  image_opening: [Pose],
  image_held: Numbers,
) {
  require opening.size == 6, image_opening.size == 6
  require every dancer: Dancer {
    image_opening[twin(dancer, held, image_held) - 1].reflects(opening[dancer - 1])
  }

  claim if figure.mirrored() returns mirrored
      and perform(figure.cues, figure.renumbers, beats, opening, held) returns frames
      and perform(
        mirrored.cues, mirrored.renumbers, beats, image_opening, image_held,
      ) returns images {
    every beat in 0..beats {
      every dancer: Dancer {
        other = twin(dancer, held, image_held)
        images[beat].actions[other - 1].after.reflects(frames[beat].actions[dancer - 1].after)
          and images[beat].numbers.held_by(other) == partner(frames[beat].numbers.held_by(dancer))
      }
    }
  }

  if figure.mirrored() returns mirrored
      and perform(figure.cues, figure.renumbers, beats, opening, held) returns frames
      and perform(
        mirrored.cues, mirrored.renumbers, beats, image_opening, image_held,
      ) returns images {
    renumbers = figure.renumbers
    original = Danced { frames, cues: figure.cues, renumbers, opening, held }
    image = Danced {
      frames: images,
      cues: mirrored.cues,
      renumbers,
      opening: image_opening,
      held: image_held,
    }

    stays_reflected(original, image, beats)
  }
}

spec data Danced {
  frames: List<Frame>,
  cues: List<Cue>,
  renumbers: Renumbers,
  opening: List<Pose>,
  held: Numbers,
}

// Whether one is the other's mirrored figure, and has been its reflection for this many beats.
spec fn is_reflected_until(original: Danced, image: Danced, beats: Int) -> Bool {
  is_performance(original.frames, original.cues, original.opening)
    and is_performance(image.frames, image.cues, image.opening)
    and follows_renumbers(original.frames, original.renumbers, original.held)
    and follows_renumbers(image.frames, image.renumbers, image.held)
    and mirrors(image.cues, original.cues)
    and identical(image.renumbers, original.renumbers)
    and 0 <= beats <= original.frames.size
    and image.frames.size == original.frames.size
    and (every beat in 0..beats {
      every dancer: Dancer { keeps_twin(original, image, beat, dancer) }
    })
    and every beat in 0..=beats {
      every dancer: Dancer { is_reflected_at(original, image, beat, dancer) }
    }
}

spec fn is_reflected_at(original: Danced, image: Danced, beat: Int, dancer: Dancer) -> Bool {
  require original.opening.size == 6, image.opening.size == 6
  require 0 <= beat <= min(original.frames.size, image.frames.size)

  pose_at(image.frames, image.opening, beat, twin(dancer, original.held, image.held))
    .reflects(pose_at(original.frames, original.opening, beat, dancer))
}

spec fn keeps_twin(original: Danced, image: Danced, beat: Int, dancer: Dancer) -> Bool {
  require 0 <= beat < min(original.frames.size, image.frames.size)

  twin(dancer, original.frames[beat].numbers, image.frames[beat].numbers)
    == twin(dancer, original.held, image.held)
}

proof fn stays_reflected(original: Danced, image: Danced, beats: Int) {
  require is_reflected_until(original, image, 0), 0 <= beats <= original.frames.size

  claim is_reflected_until(original, image, beats)

  if beats > 0 {
    stays_reflected(original, image, beats - 1)
    prove every dancer: Dancer { keeps_twin(original, image, beats - 1, dancer) } by {
      next_numbers_are_reflected(original, image, beats - 1, dancer)
    }

    prove every dancer: Dancer { is_reflected_at(original, image, beats, dancer) } by {
      next_beat_is_reflected(original, image, beats - 1, dancer)
    }
  }
}

proof fn next_numbers_are_reflected(original: Danced, image: Danced, beat: Int, dancer: Dancer) {
  require is_reflected_until(original, image, beat), beat < original.frames.size

  claim keeps_twin(original, image, beat, dancer)

  (frame, reflection) = (original.frames[beat], image.frames[beat])
  if beat > 0 { prove keeps_twin(original, image, beat - 1, dancer) }
  if original.renumbers.has(beat) {
    (spots, images) = (frame.spots_before(), reflection.spots_before())
    prove every each: Dancer {
      images[twin(each, original.held, image.held) - 1] == spots[each - 1].mirrored()
    } by {
      spots_reflect(original, image, beat, each)
    }

    numbers.empty_places_mirror(spots, images, original.held, image.held)
    if not numbers.has_empty_place(spots) {
      numbers.taken_numbers_mirror(
        spots,
        images,
        frame.numbers,
        reflection.numbers,
        dancer,
        twin(dancer, original.held, image.held),
      )
    }
  }
}

proof fn spots_reflect(original: Danced, image: Danced, beat: Int, dancer: Dancer) {
  require is_reflected_until(original, image, beat), beat < original.frames.size

  spec other = twin(dancer, original.held, image.held)
  claim image.frames[beat].spots_before()[other - 1]
    == original.frames[beat].spots_before()[dancer - 1].mirrored()

  // Both begin the beat where the one before left them, as each other's reflections.
  beats_follow_on(original.frames, original.cues, original.opening, beat, dancer)
  beats_follow_on(image.frames, image.cues, image.opening, beat, other)
}

proof fn next_beat_is_reflected(original: Danced, image: Danced, beat: Int, dancer: Dancer) {
  require is_reflected_until(original, image, beat), beat < original.frames.size
  require every each: Dancer { keeps_twin(original, image, beat, each) }

  claim is_reflected_at(original, image, beat + 1, dancer)

  (held, image_held) = (original.frames[beat].numbers, image.frames[beat].numbers)
  other = twin(dancer, original.held, image.held)
  number = held.held_by(dancer)
  prove image_held.held_by(other) == partner(number)

  action = original.frames[beat].actions[dancer - 1]
  reflection = image.frames[beat].actions[other - 1]
  prove is_next_action(
    action,
    dancer,
    held,
    original.frames[..beat],
    original.cues,
    original.opening,
  )
  prove is_next_action(
    reflection,
    other,
    image_held,
    image.frames[..beat],
    image.cues,
    image.opening,
  )
  prove reflection.before.reflects(action.before)
  partners_choose_alike(original.cues, image.cues, number, beat)
  if chosen_cue(original.cues, number, beat) is some(index) {
    cue = original.cues[index]
    outset = outset_at(original.frames[..beat], original.opening, cue.start, dancer, held)

    // A move depends only on how the dancer and their partner stood as it began.
    prove is_reflected_at(original, image, cue.start, dancer)
    prove is_reflected_at(original, image, cue.start, held.holder(partner(number)))
    prove keeps_twin(original, image, beat, held.holder(partner(number)))
    prove outset_at(image.frames[..beat], image.opening, cue.start, other, image_held)
      == outset.mirrored()
    actions_reflect(action, reflection, cue.move, image.cues[index].move, beat - cue.start, outset)
  }
}

proof fn partners_choose_alike(cues: [Cue], images: [Cue], number: Number, beat: Int) {
  require mirrors(images, cues)

  claim chosen_cue(images, partner(number), beat) == chosen_cue(cues, number, beat)

  if beat > 0 { partners_choose_alike(cues, images, number, beat - 1) }
}

proof fn actions_reflect(
  action: Action,
  reflection: Action,
  move: Move,
  image: Move,
  beat: Int,
  outset: Outset,
) {
  require outset.is_on_floor()
  require image.mirrors(move), reflection.before.reflects(action.before)
  require dances(action, move, beat, outset), dances(reflection, image, beat, outset.mirrored())

  claim reflection.after.reflects(action.after)

  progress = Progress { done: beat + 1, beats: move.footfalls.size }
  poses.places_mirror(outset, move.manner, progress)
  poses.bearings_mirror(outset, move.manner, progress)
}
