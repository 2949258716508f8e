// Sets a dance to its music. Each phrase begins on time, with the dancers wherever the one before
// left them.
import ./book { Book, Dance, Phrase, Section, Side }
import ./dancers { everyone }
import ./expand { Expander }
import ./floor { pace, reach }
import ./outline { Mistake }
import ./performance { Frame, has_every_cue, perform }
import ./poses { Pose }
import ./score { Cue, Score, figure_names }

// One playing of a phrase, as it's danced.
pub type Passage {
  pub readonly label: Text,  // such as "A2"
  pub readonly line: Int,
  pub readonly phrase: Phrase,
  pub readonly first_bar: Int,
  pub readonly score: Score,
  pub readonly frames: List<Frame>,
}
  // Every beat of the music has a frame, which knows all that each dancer was told to do.
  claim @frames.size == @phrase.beats()
  claim every beat, frame in @frames { has_every_cue(frame, @score.cues, beat) }

pub fn Passage.heading(self, cues: [Cue]) -> Text {
  if cues.is_empty() { @label } else { "{@label}: {figure_names(cues).join(", ")}" }
}

// Both count from 1, and bars count through the whole dance.
pub data Time { bar: Int, beat: Int }

pub fn Time.short(self) -> Text { "{@bar}.{@beat}" }

pub fn Passage.time_of(self, beat: Size) -> Time {
  claim 1 <= result.beat <= @phrase.beats_per_bar
  claim (result.bar - @first_bar) * @phrase.beats_per_bar + result.beat == beat + 1

  Time { bar: @first_bar + beat / @phrase.beats_per_bar, beat: beat % @phrase.beats_per_bar + 1 }
}

// The bars from `first` to `last`, or to the end of the dance.
pub data Bars { first: Int = 1, last: Int? = none }

// Returns the first of this passage's beats that's in those bars, and the one after the last.
pub fn Passage.beats_in(self, bars: Bars) -> (Size, Size)? {
  last_bar = @first_bar + @phrase.bars - 1
  (first, last) = (max(bars.first, @first_bar), min(bars.last else last_bar, last_bar))
  if first > last { return none }
  ((first - @first_bar) * @phrase.beats_per_bar, (last + 1 - @first_bar) * @phrase.beats_per_bar)
}

pub fn set_to_music(book: Book, side: Side, dance: Dance) -> List<Passage> {
  var expander = Expander(book, side), passages = List<Passage>()
  var opening = everyone.map(poses.opening), bar = 1
  for index, label in labels(dance.sections) {
    section = dance.sections[index]
    passage = Passage(
      section,
      label,
      bar,
      expander.score(section.part),
      opening,
    ) catch performance.OffTheFloor(e) {
      fail Mistake(
        e.line,
        "this takes {side.label(e.dancer)} over {reach / pace} paces from the set",
      )
    }

    opening = passage.frames[passage.frames.size - 1].actions.map(action => action.after)
    bar += section.phrase.bars
    passages.push(passage)
  }

  passages
}

fn Passage.new(
  section: Section,
  label: Str,
  first_bar: Int,
  take score: Score,
  opening: [Pose],
) -> Passage {
  frames = perform(score.cues, section.phrase.beats(), opening)
  Passage { label, line: section.part.line, phrase: section.phrase, first_bar, score, frames }
}

// Numbers the playings of each phrase that's played more than once.
fn labels(sections: [Section]) -> List<Text> {
  var totals = Map<Text, Int>(), so_far = Map<Text, Int>(), numbered = List<Text>()
  for section in sections { totals.increment(section.phrase.name) }
  for section in sections {
    name = section.phrase.name
    edit playing = so_far.get_or_insert(name, 0)
    playing += 1
    gap = if name.size == 1 and name[0].is_letter() { "" } else { " " }
    numbered.push(if totals.get(name) == 1 { name } else { "{name}{gap}{playing}" })
  }

  numbered
}
