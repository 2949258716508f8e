// Proves that a whole mirrored figure looks like the original in a mirror.
part of performance

// If whoever holds each number begins as the reflection of its partner's holder, wherever that is,
// they stay so on every beat, through any `renumber`.
pub proof fn mirrored_figure_is_a_reflection(
  figure: Score,
  beats: Size,
  opening: [Pose],
  held: Numbers,
  image_opening: [Pose],
  image_held: Numbers,
) {
  require opening.size == 6, image_opening.size == 6
  require every dancer: Dancer {
    image_opening[twin(dancer, held, image_held) - 1].reflects(opening[dancer - 1])
  }

  claim if figure.mirrored() returns mirrored
      and perform(figure.cues, figure.renumbers, beats, opening, held) returns frames
      and perform(
        mirrored.cues, mirrored.renumbers, beats, image_opening, image_held,
      ) returns images {
    every beat in 0..beats {
      every dancer: Dancer {
        other = twin(dancer, held, image_held)
        images[beat].actions[other - 1].after.reflects(frames[beat].actions[dancer - 1].after)
          and images[beat].numbers.held_by(other) == partner(frames[beat].numbers.held_by(dancer))
      }
    }
  }

  if figure.mirrored() returns mirrored
      and perform(figure.cues, figure.renumbers, beats, opening, held) returns frames
      and perform(
        mirrored.cues, mirrored.renumbers, beats, image_opening, image_held,
      ) returns images {
    original = Danced { frames, cues: figure.cues, opening }
    image = Danced { frames: images, cues: mirrored.cues, opening: image_opening }
    stays_reflected(original, image, beats)
  }
}

// The dancer in the mirror who holds the partner of this dancer's number.
spec fn twin(dancer: Dancer, held: Numbers, image_held: Numbers) -> Dancer {
  image_held.holder(partner(held.held_by(dancer)))
}

spec data Danced { frames: List<Frame>, cues: List<Cue>, opening: List<Pose> }

// Whether one is the other's mirrored figure, and has been its reflection for this many beats.
spec fn is_reflected_until(original: Danced, image: Danced, beats: Int) -> Bool {
  is_performance(original.frames, original.cues, original.opening)
    and is_performance(image.frames, image.cues, image.opening)
    and mirrors(image.cues, original.cues)
    and 0 <= beats <= original.frames.size
    and image.frames.size == original.frames.size
    and every beat in 0..=beats {
      every dancer: Dancer { is_reflected_at(original, image, beat, dancer) }
    }
}

spec fn is_reflected_at(original: Danced, image: Danced, beat: Int, dancer: Dancer) -> Bool {
  require original.opening.size == 6, image.opening.size == 6
  require 0 <= beat <= min(original.frames.size, image.frames.size)

  pose_at(image.frames, image.opening, beat, partner(dancer))
    .reflects(pose_at(original.frames, original.opening, beat, dancer))
}

proof fn stays_reflected(original: Danced, image: Danced, beats: Int) {
  require is_reflected_until(original, image, 0), 0 <= beats <= original.frames.size

  claim is_reflected_until(original, image, beats)

  if beats > 0 {
    stays_reflected(original, image, beats - 1)
    prove every dancer: Dancer { is_reflected_at(original, image, beats, dancer) } by {
      next_beat_is_reflected(original, image, beats - 1, dancer)
    }
  }
}

proof fn next_beat_is_reflected(original: Danced, image: Danced, beat: Int, dancer: Dancer) {
  require is_reflected_until(original, image, beat), beat < original.frames.size

  claim is_reflected_at(original, image, beat + 1, dancer)

  action = original.frames[beat].actions[dancer - 1]
  reflection = image.frames[beat].actions[partner(dancer) - 1]
  prove is_next_action(
    action,
    dancer,
    original.frames[beat].numbers,
    original.frames[..beat],
    original.cues,
    original.opening,
  )
  prove is_next_action(
    reflection,
    partner(dancer),
    image.frames[beat].numbers,
    image.frames[..beat],
    image.cues,
    image.opening,
  )
  prove reflection.before.reflects(action.before)
  partners_choose_alike(original.cues, image.cues, dancer, beat)
  if chosen_cue(original.cues, dancer, beat) is some(index) {
    cue = original.cues[index]
    outset = outset_at(
      original.frames[..beat],
      original.opening,
      cue.start,
      dancer,
      original.frames[beat].numbers,
    )

    // A move depends only on how the dancer and their partner stood as it began.
    prove is_reflected_at(original, image, cue.start, dancer)
    prove is_reflected_at(original, image, cue.start, partner(dancer))
    actions_reflect(action, reflection, cue.move, image.cues[index].move, beat - cue.start, outset)
  }
}

proof fn partners_choose_alike(cues: [Cue], images: [Cue], dancer: Dancer, beat: Int) {
  require mirrors(images, cues)

  claim chosen_cue(images, partner(dancer), beat) == chosen_cue(cues, dancer, beat)

  if beat > 0 { partners_choose_alike(cues, images, dancer, beat - 1) }
}

proof fn actions_reflect(
  action: Action,
  reflection: Action,
  move: Move,
  image: Move,
  beat: Int,
  outset: Outset,
) {
  require outset.is_on_floor()
  require image.mirrors(move), reflection.before.reflects(action.before)
  require dances(action, move, beat, outset), dances(reflection, image, beat, outset.mirrored())

  claim reflection.after.reflects(action.after)

  progress = Progress { done: beat + 1, beats: move.footfalls.size }
  poses.places_mirror(outset, move.manner, progress)
  poses.facings_mirror(outset, move.manner, progress)
}
