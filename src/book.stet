// A teacher's whole file: its steps, figures, tunes, dances and sides.
import unicode { name_key }
import ./dancers { Dancer, everyone }
import ./figures { Count, Part }
import ./floor { Hand }
import ./moves { Step, max_beats }
import ./names { why_refused }
import ./numbers { Numbers }
import ./outline { Entry }

pub type Body = step(Step) | figure(Part)
pub data Definition { name: Text, line: Int, body: Body }

// Steps and figures, by the `name_key` of their names.
pub type Definitions = Map<Text, Definition>

pub data Phrase { name: Text, bars: Count, beats_per_bar: Count }

pub fn Phrase.beats(self) -> Size { @bars * @beats_per_bar }

type Tune = Map<Text, Phrase>

// One playing of a phrase, and what's danced to it.
pub data Section { phrase: Phrase, part: Part }

pub data Dance { name: Text, sections: List<Section> }

// A team. Its own definitions take the place of the book's, wherever those are used.
pub data Side {
  name: Text? = none,
  dancer_names: List<Text>? = none,
  lead: Hand = :left,
  definitions: Definitions = Map(),
}

// Returns "Ann (1)", or "No. 1" if the side doesn't name its dancers.
pub fn Side.label(self, dancer: Dancer) -> Text {
  if @dancer_names is some(names) { "{names[dancer - 1]} ({dancer})" } else { "No. {dancer}" }
}

// The same, but "Ann (1) as 6" while she holds another's number.
pub fn Side.label_as(self, dancer: Dancer, numbers: Numbers) -> Text {
  number = numbers.held_by(dancer)
  if number == dancer { @label(dancer) } else { "{@label(dancer)} as {number}" }
}

pub fn Side.find_dancer(self, name_or_number: Str) -> Dancer? {
  // A dancer is asked for by the number that she begins with.
  if dancers.numbered(name_or_number) is some(own) { return own }
  names = try @dancer_names
  everyone.first_where(dancer => name_key(names[dancer - 1]) == name_key(name_or_number))
}

// A book that names no side has one with no name.
pub data Book { definitions: Definitions, dances: List<Dance>, sides: List<Side> }

// Finds a side's own step or figure that replaces no shared one, and that nothing names.
pub fn Book.first_unused(self, side: Side) -> Definition? {
  var named = Set<Text>()
  for dance in @dances {
    for section in dance.sections { named.extend(section.part.names()) }
  }

  for definition in @definitions.values() + side.definitions.values() {
    if definition.body is :figure(body) { named.extend(body.names()) }
  }

  for key, own in side.definitions {
    if not @definitions.has(key) and not named.has(key) { return own }
  }

  none
}

pub fn read(source: Str) -> Book {
  var definitions: Definitions = Map(), tunes = Map<Text, Tune>(), sides = Map<Text, Side>()
  var dances = Map<Text, Entry>()
  for entry in outline.read(source, may_be_empty) {
    match kind_of(entry) {
      "step" | "figure" => add_definition(edit definitions, entry)
      "tune" => add_new(edit tunes, entry, name_of(entry), read_tune(entry))
      "side" => add_new(edit sides, entry, name_of(entry), read_side(entry))
      "dance" => add_new(edit dances, entry, name_of(entry), entry)
      else => fail entry.mistake("expected 'step', 'figure', 'tune', 'dance' or 'side'")
    }
  }

  // Dances are read last, since one may come before its tune.
  Book {
    definitions,
    dances: dances.values().map(entry => read_dance(entry, tunes)),
    sides: if sides.is_empty() { [Side {}] } else { sides.values() },
  }
}

// Each of a side's lines is optional, but its name isn't.
fn may_be_empty(heading: Entry) -> Bool { kind_of(heading) == "side" and heading.text.has(' ') }

fn kind_of(heading: Entry) -> Text { heading.text.cut(' ').0.lower_ascii() }

fn name_of(heading: Entry) -> Text {
  if heading.text.cut(' ').1 is some(name) and heading.has_colon { return name }
  fail heading.mistake("expected a name and a colon after '{kind_of(heading)}'")
}

fn add_new<T>(edit known: Map<Text, T>, entry: Entry, name: Str, take value: T) {
  if known.has(name_key(name)) { fail entry.mistake("'{name}' is defined twice") }
  known[name_key(name)] = value
}

fn add_definition(edit definitions: Definitions, heading: Entry) {
  name = name_of(heading)
  if why_refused(name) is some(reason) { fail heading.mistake(reason) }

  body: Body = if kind_of(heading) == "step" {
    :step(figures.read_step(name, heading))
  } else {
    :figure(figures.read_figure(heading))
  }

  add_new(edit definitions, heading, name, Definition { name, line: heading.line, body })
}

// Returns what follows the colon in a line such as `lead: left`.
fn value_of(entry: Entry) -> Text {
  if entry.children is [value] and value.children.is_empty() and value.note is none {
    return value.text
  }

  fail entry.mistake("expected a colon and one value after '{entry.text}'")
}

fn read_tune(heading: Entry) -> Tune {
  var tune: Tune = Map()
  for entry in heading.children { add_new(edit tune, entry, entry.text, read_phrase(entry)) }
  tune
}

fn read_phrase(entry: Entry) -> Phrase {
  length = value_of(entry).lower_ascii()
  (bars, beats) = match length.words().list() {
    [bars, "bar" | "bars"] => (bars, "4")
    [bars, "bar" | "bars", "of", beats, "beat" | "beats"] => (bars, beats)
    else => fail entry.mistake("expected a length such as '8 bars' or '6 bars of 3 beats'")
  }

  Phrase {
    name: entry.text,
    bars: figures.read_count(entry, bars),
    beats_per_bar: figures.read_count(entry, beats),
  }
}

fn read_dance(heading: Entry, tunes: Map<Text, Tune>) -> Dance {
  expected = "a dance has 'tune: NAME', and then a line for each phrase, such as 'A: foot up'"
  first = heading.children.first() else fail heading.mistake(expected)
  if first.key() != "tune" or heading.children.size == 1 { fail first.mistake(expected) }

  tune_name = value_of(first)
  tune =
    tunes.get(name_key(tune_name)) else fail first.mistake("there's no tune called '{tune_name}'")
  var sections = List<Section>(), beats = 0
  for entry in heading.children[1..] {
    if entry.children.is_empty() {
      fail entry.mistake("expected a phrase and its figure, such as 'A: foot up'")
    }

    phrase = tune.get(entry.key())
      else fail entry.mistake("'{tune_name}' has no phrase called '{entry.text}'")
    beats += phrase.beats()
    if beats > max_beats {
      fail entry.mistake("a dance can't be longer than {max_beats} beats")
    }

    sections.push(Section { phrase, part: figures.read_figure(entry) })
  }

  Dance { name: name_of(heading), sections }
}

fn read_side(heading: Entry) -> Side {
  var side = Side { name: name_of(heading) }, settings = Set<Text>()
  for entry in heading.children {
    if kind_of(entry) is "step" | "figure" {
      add_definition(edit side.definitions, entry)
      continue
    }

    if not settings.add(entry.key()) { fail entry.mistake("'{entry.text}' is defined twice") }

    match entry.key() {
      "dancers" => side.dancer_names = read_dancer_names(entry)
      "lead" => side.lead = read_lead(entry)
      else => fail entry.mistake("expected 'dancers', 'lead', 'step' or 'figure'")
    }
  }

  side
}

fn read_lead(entry: Entry) -> Hand {
  Hand.from_name(value_of(entry).lower_ascii())
    else fail entry.mistake("the lead foot is 'left' or 'right'")
}

fn read_dancer_names(entry: Entry) -> List<Text> {
  listed = value_of(entry)
  names = listed.split(',').map(name => "{name.trim()}")
  if names.size != 6 or names.has("") or Set.of(names.map(name => name_key(name))).size != 6 {
    fail entry.mistake("expected six different names, with commas between them")
  }

  names
}
