// A word in a note, by what it means and how it's spelled.
type Word = sided(Hand, Ending) | clockwise | anticlockwise(Prefix, Joint) | unsided(Unsided)
type Ending = bare | ward | wards | hand | handed | foot | footed | most
type Prefix = anti | counter
type Unsided = upright | bright | leftover | counterpoint | clock | wave
type Case = lower | title | upper

type Joint = List<Mark>

table Mark        | text: Str {
  space           | " "
  hyphen          | "-"
  soft_hyphen     | "\u{ad}"
  typeset_hyphen  | "\u{2010}"
  unbroken_hyphen | "\u{2011}"
  figure_dash     | "\u{2012}"
  en_dash         | "–"
  em_dash         | "—"
  quotation_dash  | "\u{2015}"
  minus           | "\u{2212}"
  two_em_dash     | "\u{2e3a}"
  wide_hyphen     | "\u{ff0d}"
}

fn Word.spelled(self, case: Case) -> Text {
  parts: List<Text> = match self {
    :sided(hand, :bare) => [hand.name]
    :sided(hand, ending) => [hand.name + ending.name]
    :clockwise => ["clockwise"]
    :anticlockwise(prefix, joint) if joint.is_empty() => ["{prefix.name}clockwise"]
    :anticlockwise(prefix, joint) => [
      prefix.name + joint.map(mark => mark.text).join(""),
      "clockwise",
    ]
    :unsided(word) => [word.name]
  }

  match case {
    :lower => parts.join("")
    :title => parts.map(each => each[..1].upper_ascii() + each[1..]).join("")
    :upper => parts.join("").upper_ascii()
  }
}

fn Word.opposite(self) -> Word {
  match self {
    :sided(hand, ending) => :sided(hand.other(), ending)
    :clockwise => :anticlockwise(:anti, [])
    :anticlockwise(_, _) => :clockwise
    :unsided(_) => self
  }
}

test "a mirror reverses each direction in a note, and leaves the rest" (words: List<(Word, Case)>) {
  for gap in [" ", ", ", "-", " – ", "/"] {
    text = words.map(((word, case)) => word.spelled(case)).join(gap)
    in_mirror = words.map(((word, case)) => word.opposite().spelled(case)).join(gap)
    expect Note(text) == Note { text, in_mirror }
  }
}

// Words outside brackets may have a stray ], and those inside may have another [.
data Stretch { words: List<(Word, Case)>, is_bracketed: Bool, has_stray_bracket: Bool }

fn Stretch.printed(self, is_mirrored: Bool) -> Text {
  is_reversed = is_mirrored and not @is_bracketed
  words =
    @words.map(((word, case)) => (if is_reversed { word.opposite() } else { word }).spelled(case))
  stray = if not @has_stray_bracket { "" } else if @is_bracketed { " [ é " } else { " ] é " }
  stray + words.join(" ")
}

fn Stretch.typed(self) -> Text {
  if @is_bracketed { "[{@printed(false)}]" } else { @printed(false) }
}

test "a mirror reverses only what's outside brackets, which aren't printed" (
  stretches: List<Stretch>,
) {
  for gap in [" ", ", ", "-"] {
    typed = stretches.map(stretch => stretch.typed()).join(gap)
    expect Note(typed) == Note {
      text: stretches.map(stretch => stretch.printed(false)).join(gap),
      in_mirror: stretches.map(stretch => stretch.printed(true)).join(gap),
    }
  }
}

test "a bracket ends a word" {
  expect Note("round the [counter] clockwise").in_mirror == "round the counter anticlockwise"
  expect Note("right[hand]").in_mirror == "lefthand"
}

test "any other mark ends 'anti' or 'counter' as a word of its own" {
  before = "{each("anti", "counter")}{each(", ", ". ", " / ", " - 2 - ")}"
  expect Note("{before}clockwise").in_mirror == "{before}anticlockwise"
}
