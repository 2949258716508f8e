// Sets a dance to its music. Each phrase begins on time, with the dancers wherever the one before
// left them, and with the numbers that they then held.
import unicode { name_key }
import ./book { Book, Dance, Phrase, Section, Side }
import ./dancers { Dancer, everyone, home }
import ./expand { Expander }
import ./floor { Bearing, pace, reach }
import ./numbers { Numbers }
import ./outline { Mistake }
import ./performance { Frame, follows_renumbers, has_every_cue, is_performance, perform }
import ./poses { Pose }
import ./score { Cue, Score, figure_names }

// One playing of a phrase, as it's danced.
pub type Passage {
  pub readonly label: Text,  // such as "A2"
  pub readonly line: Int,
  pub readonly phrase: Phrase,
  pub readonly first_bar: Int,
  pub readonly score: Score,
  pub readonly opening: ProofOnly<List<Pose>>,
  pub readonly numbers_before: Numbers,  // before any `renumber` that opens the phrase
  pub readonly frames: List<Frame>,
  pub readonly numbers_after: Numbers,  // after any that comes just as the music ends
}
  // Every beat of the music has a frame, which knows all that each dancer was told to do.
  claim @frames.size == @phrase.beats()
  claim every beat, frame in @frames { has_every_cue(frame, @score.cues, beat) }
  // The frames, which are all that's checked or printed, are what the score asks for.
  claim is_performance(@frames, @score.cues, @opening)
  claim follows_renumbers(@frames, @score.renumbers, @numbers_before)
  // A `renumber` takes effect if it comes just as the music ends, and a later one does nothing.
  claim if @score.renumbers.has(@frames.size) {
    @numbers_after.is_renumbering_of(
      @frames[@frames.size - 1].numbers,
      @frames[@frames.size - 1].spots_after(),
    )
  } else {
    @numbers_after == @frames[@frames.size - 1].numbers
  }

// The beat may be one that's cut off.
pub fn Passage.numbers_on(self, beat: Size) -> Numbers {
  @frames.get(beat)?.numbers else @numbers_after
}

pub fn Passage.heading(self, cues: [Cue]) -> Text {
  if cues.is_empty() { @label } else { "{@label}: {figure_names(cues).join(", ")}" }
}

// Both count from 1, and bars count through the whole dance.
pub data Time { bar: Int, beat: Int }

pub fn Time.short(self) -> Text { "{@bar}.{@beat}" }

pub fn Passage.time_of(self, beat: Size) -> Time {
  claim 1 <= result.beat <= @phrase.beats_per_bar
  claim (result.bar - @first_bar) * @phrase.beats_per_bar + result.beat == beat + 1

  Time { bar: @first_bar + beat / @phrase.beats_per_bar, beat: beat % @phrase.beats_per_bar + 1 }
}

// The bars from `first` to `last`, or to the end of the dance.
pub data Bars { first: Int = 1, last: Int? = none }

// Returns the first of this passage's beats that's in those bars, and the one after the last.
pub fn Passage.beats_in(self, bars: Bars) -> (Size, Size)? {
  claim every beat in 0..@frames.size {
    bar = @first_bar + beat / @phrase.beats_per_bar
    (result is some((first, end)) and first <= beat < end)
      == (bars.first <= bar <= (bars.last else bar))
  }

  last_bar = @first_bar + @phrase.bars - 1
  (first, last) = (max(bars.first, @first_bar), min(bars.last else last_bar, last_bar))
  if first > last { return none }
  ((first - @first_bar) * @phrase.beats_per_bar, (last + 1 - @first_bar) * @phrase.beats_per_bar)
}

pub fn set_to_music(book: Book, side: Side, dance: Dance) -> List<Passage> {
  claim if succeeds { keeps_time(result, dance.sections) }
  claim if succeeds { numbers_carry_on(result) }
  claim if succeeds {
    every index in 0..result.size { follows_on(result[index], result[..index]) }
  }

  var expander = Expander(book, side), passages = List<Passage>()
  var opening = everyone.map(poses.opening), bar = 1
  for index, label in labels(dance.sections) {
    invariant keeps_time(passages, dance.sections[..index])
    invariant numbers_carry_on(passages)
    invariant bar == 1 + bars_in(dance.sections[..index])
    invariant every done in 0..index { follows_on(passages[done], passages[..done]) }
    invariant opening.size == 6
      and every dancer: Dancer { opening[dancer - 1] == pose_after(passages, dancer) }

    section = dance.sections[index]
    passage = Passage(
      section,
      label,
      bar,
      expander.score(section.part),
      opening,
      passages.last()?.numbers_after else Numbers.own(),
    ) catch performance.OffTheFloor(e) {
      fail Mistake(
        e.line,
        "this takes {side.label(e.dancer)} over {reach / pace} paces from the set",
      )
    }

    proof each_follows_on(passages, passage)
    opening = passage.frames[passage.frames.size - 1].actions.map(action => action.after)
    bar += section.phrase.bars
    passages.push(passage)
  }

  passages
}

// Each section is played once, in order, and its first bar follows all the bars before it.
spec fn keeps_time(passages: [Passage], sections: [Section]) -> Bool {
  passages.size == sections.size and every index, passage in passages {
    passage.phrase == sections[index].phrase and passage.first_bar == 1 + bars_in(sections[..index])
  }
}

spec fn bars_in(sections: [Section]) -> Int { sections.sum(section => section.phrase.bars) }

spec fn follows_on(passage: Passage, earlier: [Passage]) -> Bool {
  every dancer: Dancer {
    passage.frames[0].actions[dancer - 1].before == pose_after(earlier, dancer)
  }
}

proof fn each_follows_on(earlier: [Passage], next: Passage) {
  require every done in 0..earlier.size { follows_on(earlier[done], earlier[..done]) }
  require follows_on(next, earlier)

  spec all = earlier + [next]
  claim every done in 0..all.size { follows_on(all[done], all[..done]) }
}

// Before any music, everyone holds her own number.
spec fn numbers_carry_on(passages: [Passage]) -> Bool {
  every index, passage in passages {
    passage.numbers_before
      == if index == 0 { Numbers.own() } else { passages[index - 1].numbers_after }
  }
}

// Before any music, a dancer is at home, facing up, on both feet.
spec fn pose_after(passages: [Passage], dancer: Dancer) -> Pose {
  last = passages.last() else return Pose {
    at: home(dancer),
    exact: home(dancer).in_grains(),
    bearing: Bearing { nearest: :up },
    free: none,
  }

  last.frames[last.frames.size - 1].actions[dancer - 1].after
}

fn Passage.new(
  section: Section,
  label: Str,
  first_bar: Int,
  take score: Score,
  opening: [Pose],
  numbers_before: Numbers,
) -> Passage {
  claim if succeeds {
    every dancer: Dancer {
      result.frames[0].actions[dancer - 1].before == opening[dancer - 1]
    }
  }

  frames = perform(score.cues, score.renumbers, section.phrase.beats(), opening, numbers_before)
  last = frames[frames.size - 1]
  numbers_after = if score.renumbers.has(frames.size) {
    last.numbers.renumbered(last.spots_after())
  } else {
    last.numbers
  }

  Passage {
    label,
    line: section.part.line,
    phrase: section.phrase,
    first_bar,
    score,
    opening: proof_only(opening),
    numbers_before,
    frames,
    numbers_after,
  }
}

// The second playing of A is "A2". If a label would be another phrase's name, it's "A #2" instead,
// which no name can be, since # begins a comment.
fn labels(sections: [Section]) -> List<Text> {
  claim result.size == sections.size

  names = Set.of(sections.map(section => name_key(section.phrase.name)))
  plain =
    number_playings(sections, name => if name.size == 1 and name[0].is_letter() { "" } else { " " })
  for index, label in plain {
    if label != sections[index].phrase.name and names.has(name_key(label)) {
      return number_playings(sections, _ => " #")
    }
  }

  plain
}

// Numbers the playings of each phrase that's played more than once.
fn number_playings(sections: [Section], gap_after: fn(Str) -> Text) -> List<Text> {
  claim result.size == sections.size

  var totals = Map<Text, Int>(), so_far = Map<Text, Int>(), numbered = List<Text>()
  for section in sections { totals.increment(section.phrase.name) }
  for section in sections {
    name = section.phrase.name
    edit playing = so_far.get_or_insert(name, 0)
    playing += 1
    numbered.push(if totals.get(name) == 1 { name } else { "{name}{gap_after(name)}{playing}" })
  }

  numbered
}
