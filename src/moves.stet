// One instruction to one dancer: a step, and where to go with it.
import unicode
import ./dancers { Number, partner }
import ./feet { Footfall }
import ./floor { Distance, Hand }
import ./names { Name }

// No figure or dance is longer than this, which is some seven hours of music. Without a limit, a
// mistyped count could use up all of the machine's memory.
pub const max_beats = 100_000

// `home`, `opposite` and `numbered` are fixed places in the set. `partner` is wherever the partner
// is as the move begins.
pub type Place = home | opposite | numbered(Number) | partner | centre

pub type Aim = up | down | inward | outward | toward(Place)

// `forward` and `right` go by the way that the dancer faces, and `up` and `inward` by the set.
pub data Shift {
  forward: Distance = 0,
  right: Distance = 0,
  up: Distance = 0,
  inward: Distance = 0,
}

pub table Amount | eighths: Int | word: Str {
  eighth         | 1            | "eighth"
  quarter        | 2            | "quarter"
  three_eighths  | 3            | "three-eighths"
  half           | 4            | "half"
  five_eighths   | 5            | "five-eighths"
  three_quarter  | 6            | "three-quarter"
  seven_eighths  | 7            | "seven-eighths"
  whole          | 8            | "whole"
}

pub data Turn { amount: Amount, hand: Hand }

// What a circle goes round: the centre of the set, or the point halfway to the partner.
pub type Hub = set | partner

pub type Travel = by(Shift) | to(Place) | round(Hub, Turn)

// What a note is about. A line is one of a step's several, and begins `start` beats into the step.
pub type Subject = whole_move | line(start: Size)

// The teacher's own words for the crib sheet, and how they read in a mirror.
pub data Note { text: Text, in_mirror: Text, about: Subject = :whole_move }

fn Note.mirrored(self) -> Note { Note { text: @in_mirror, in_mirror: @text, about: @about } }

// A move is copied for each dancer and each repeat, so the copies share its notes' words.
pub type Notes = List<Frozen<Note>>

// How a step is danced. The dancer faces first, and then travels and turns evenly over its beats.
pub data Manner {
  aim: Aim? = none,  // which way to face
  travel: Travel? = none,
  passing: Hand? = none,  // the shoulder that's nearer to whoever is passed
  turn: Turn? = none,
}

// A step of no beats could be repeated without limit, since the limits on a figure count beats.
pub data Step { name: Name, footfalls: List<Footfall>, notes: Notes = [] }
  where not footfalls.is_empty()

// The one ready-made step, which `others stand` also uses.
pub const stand = Step { name: :stand, footfalls: [:stand] }

pub data Move {
  step: Name,
  count: Int,                 // how many of that step
  footfalls: List<Footfall>,  // one for each beat of the whole move
  lead: Hand,
  manner: Manner = Manner {},
  notes: Notes = [],  // the step's, line by line, and then that of the line that uses it
}

pub fn Step.danced(
  self,
  count: Size,
  lead: Hand,
  manner: Manner = Manner {},
  notes: Notes = [],
) -> Move {
  claim result.footfalls.size == @footfalls.size * count and result.manner == manner
  claim every footfall in result.footfalls { @footfalls.has(footfall) }

  Move {
    step: @name,
    count,
    footfalls: List.filled_by(@footfalls.size * count, beat => @footfalls[beat % @footfalls.size]),
    lead,
    manner,
    notes: @notes + notes,
  }
}

pub fn Move.beats(self) -> Size { @footfalls.size }

// Returns, for each beat of the move, the note of the step's line that begins on it.
pub fn Move.line_notes(self) -> List<read Note?> {
  var by_beat: List<read Note?> = List.filled(@beats(), none)
  for note in @notes {
    :line(start) = note.about else continue
    for beat in start..@beats() by @beats() / @count { by_beat[beat] = note }
  }

  by_beat
}

// Dancers go straight within a beat, so a faster circle would cut past whoever is in its way.
pub spec fn Move.circles_at_most_an_eighth_a_beat(self) -> Bool {
  if @manner.travel is some(:round(_, turn)) {
    turn.amount.eighths <= @footfalls.size
  } else {
    true
  }
}

// Whether this is the ready-made `stand`, with no direction or note.
pub fn Move.is_plain_stand(self) -> Bool {
  @step is :stand and @manner == Manner {} and @notes.is_empty()
}

// This carries the proofs about mirrored footfalls and manners over to a whole move.
pub spec fn Move.mirrors(self, other: Move) -> Bool {
  @manner == other.manner.mirrored()
    and @lead != other.lead
    and @beats() == other.beats()
    and every beat, footfall in other.footfalls { @footfalls[beat] == footfall.mirrored() }
}

pub fn Move.mirrored(self) -> Move {
  claim result.mirrors(self)

  Move {
    ..self,
    footfalls: @footfalls.map(footfall => footfall.mirrored()),
    lead: @lead.other(),
    manner: @manner.mirrored(),
    notes: @notes.map(note => Frozen.of(note.mirrored())),
  }
}

pub proof fn mirroring_twice_restores(move: Move) { claim move.mirrored().mirrored() == move }

pub fn Manner.mirrored(self) -> Manner {
  Manner {
    aim: @aim.map(aim => aim.mirrored()),
    travel: @travel.map(travel => travel.mirrored()),
    passing: @passing.map(hand => hand.other()),
    turn: @turn.map(turn => turn.mirrored()),
  }
}

pub fn Travel.mirrored(self) -> Travel {
  match self {
    :by(shift) => :by(Shift { ..shift, right: -shift.right })
    :to(place) => :to(place.mirrored())
    :round(hub, turn) => :round(hub, turn.mirrored())
  }
}

pub fn Aim.mirrored(self) -> Aim {
  if self is :toward(place) { :toward(place.mirrored()) } else { self }
}

pub fn Place.mirrored(self) -> Place {
  if self is :numbered(number) { :numbered(partner(number)) } else { self }
}

fn Turn.mirrored(self) -> Turn { Turn { ..self, hand: @hand.other() } }

pub data UnclosedBracket {}

// A mirror leaves what's in square brackets, and the brackets themselves aren't printed.
pub fn Note.new(typed: Str, about: Subject = :whole_move) -> Note {
  var text = "", in_mirror = "", rest = typed
  loop {
    (outside, opened) = rest.cut('[')
    text.add(outside)
    in_mirror.add(mirrored_words(outside))

    bracketed = opened else return Note { text, in_mirror, about }
    (inside, some(after)) = bracketed.cut(']') else fail UnclosedBracket {}
    text.add(inside)
    in_mirror.add(inside)
    rest = after
  }
}

fn mirrored_words(text: Str) -> Text {
  pieces = words_and_gaps(text)
  var in_mirror = "", at = 0
  while at < pieces.size {
    // A word such as "anti-clockwise" has three pieces.
    if mirrored_word(pieces[at..].first_items(3).join("")) is some(image) {
      in_mirror.add(image)
      at += 3
    } else {
      in_mirror.add(mirrored_word(pieces[at]) else pieces[at])
      at += 1
    }
  }

  in_mirror
}

fn words_and_gaps(text: Str) -> List<Text> {
  var pieces = List<Text>()
  for run in text.char_list().chunks_by(c => c is 'a'..='z' | 'A'..='Z') {
    var piece = ""
    for c in run { piece.push_char(c) }
    pieces.push(piece)
  }

  pieces
}

// Returns none for a word that a mirror leaves alone.
fn mirrored_word(word: Str) -> Text? {
  image = try opposite_word(word.lower_ascii())
  if word == word.upper_ascii() { return image.upper_ascii() }
  if word[0] is 'A'..='Z' { image[..1].upper_ascii() + image[1..] } else { image }
}

fn opposite_word(word: Str) -> Text? {
  for hand in Hand.all {
    ending = word.strip_prefix(hand.name) else continue
    if ending is "" | "ward" | "wards" | "hand" | "handed" | "foot" | "footed" | "most" {
      return hand.other().name + ending
    }
  }

  prefix = try word.strip_suffix("clockwise")
  if prefix == "" { return "anticlockwise" }

  joint = prefix.strip_prefix("anti") else prefix.strip_prefix("counter") else return none
  if joint.char_list().all(is_space_or_dash) { "clockwise" } else { none }
}

// Unicode doesn't put the soft hyphen or the minus sign among its dashes.
fn is_space_or_dash(c: Char) -> Bool {
  c is ' ' | '\u{ad}' | '\u{2212}' or unicode.category(c) is :dash_punctuation
}

expect Note("Right hand up – upright, then left").in_mirror == "Left hand up – upright, then right"
