// Steps and figures as they're written, before any name in them is looked up.
import unicode { name_key }
import ./dancers { Number, everyone, odds, partner }
import ./directions
import ./feet { Footfall }
import ./moves { Manner, Note, Notes, Step, Subject, max_beats }
import ./names { Keyword, Name, split_count }
import ./outline { Entry }

pub type Count = Int where 1 <= it <= max_beats

// A line such as `double x2, forward 1`, which names a step or a figure.
pub data Call {
  name: Name,
  count: Count,
  manner: Manner,
  notes: Notes,
  cast: List<Number>,  // those whose parts of it are kept by the blocks around the line
}

pub data Part { line: Int, form: Form }

pub type Form =
  | call(Call)
  | renumber
  | sequence(List<Part>)
  | together(parts: List<Part>, others_stand_line: Int?)
  | repeated(Count, Part)
  | only(List<Number>, Part)
  | mirrored(Part)
  | partners_mirror(Part)

// Returns the `name_key` of the step or figure on each of this part's lines.
pub fn Part.names(self) -> List<Text> {
  match @form {
    :call(call) => [name_key(call.name.spelled())]
    :renumber => []
    :sequence(parts) | :together(parts, _) => parts.flat_map(part => part.names())
    :repeated(_, inner) | :only(_, inner) | :mirrored(inner) | :partners_mirror(inner) =>
      inner.names()
  }
}

pub fn read_step(name: Str, heading: Entry) -> Step {
  var footfalls = List<Footfall>(), notes: Notes = []
  for entry in heading.children {
    if not entry.children.is_empty() { fail entry.mistake("a step holds only footfalls") }

    about: Subject = if heading.children.size == 1 { :whole_move } else { :line(footfalls.size) }
    for word in entry.key().words() {
      footfall = Footfall.from_name(word) else {
        known = Footfall.all.map(each => each.name).join(", ")
        fail entry.mistake("'{word}' isn't a footfall; those are {known}")
      }

      footfalls.push(footfall)
    }

    notes.append(notes_of(entry, about))
  }

  Step { name: :defined(name), footfalls, notes }
}

pub fn read_figure(heading: Entry) -> Part { read_sequence(heading, everyone) }

// `cast` is the numbers that the blocks around this one leave in.
fn read_sequence(heading: Entry, cast: [Number]) -> Part {
  Part {
    line: heading.line,
    form: :sequence(heading.children.map(entry => read_part(entry, cast))),
  }
}

fn read_part(entry: Entry, cast: [Number]) -> Part {
  form = if entry.children.is_empty() { read_line(entry, cast) } else { read_block(entry, cast) }
  Part { line: entry.line, form }
}

fn read_block(heading: Entry, cast: [Number]) -> Form {
  key = heading.key()
  match key.words().list() {
    ["in", "sequence"] => read_sequence(heading, cast).form
    ["together"] => read_together(heading, cast)
    ["twice"] => :repeated(2, read_sequence(heading, cast))
    [count, "times"] => :repeated(read_count(heading, count), read_sequence(heading, cast))
    ["mirrored"] => :mirrored(read_sequence(heading, cast.map(partner)))
    ["partners", "mirror"] => {
      leaders = odds.filter(odd => cast.has(odd) or cast.has(partner(odd)))
      :partners_mirror(read_sequence(heading, leaders))
    }
    else => {
      chosen = read_roles(heading).filter(number => cast.has(number))
      if chosen.is_empty() {
        fail heading.mistake("'{heading.text}' names {nobody_in(cast)}")
      }

      :only(chosen, read_sequence(heading, chosen))
    }
  }
}

pub fn nobody_in(cast: [Number]) -> Text {
  "nobody here, in a block that's for {cast.map(number => "{number}").join(", ")}"
}

fn read_together(heading: Entry, cast: [Number]) -> Form {
  var parts = List<Part>(), others_stand_line: Int? = none
  for entry in heading.children {
    if Keyword.of(entry.text) == :others_stand
        and entry.children.is_empty()
        and entry.note is none {
      others_stand_line = entry.line
    } else {
      parts.push(read_part(entry, cast))
    }
  }

  if parts.is_empty() {
    fail heading.mistake("someone has to dance while the others stand")
  }

  :together(parts, others_stand_line)
}

// Reads a list such as `tops, 3 and first corners`.
fn read_roles(heading: Entry) -> List<Number> {
  var named = List<Number>()
  names = heading.key().replace(", and ", ",").replace(" and ", ",")
  for name in names.split(',') {
    role = dancers.role(name.trim()) else fail heading.mistake(
      "'{name.trim()}' isn't a role, such as 'first corners' or '3', or a way to combine figures, such as 'together'"
    )

    named.append(role)
  }

  everyone.filter(number => named.has(number))
}

fn read_line(entry: Entry, cast: [Number]) -> Form {
  keyword = Keyword.of(entry.text)
  if keyword == :renumber and entry.note is none { return :renumber }

  if keyword == :others_stand {
    fail entry.mistake("'others stand' goes on a line by itself, directly inside 'together'")
  }

  clauses = entry.text.split(',').list()
  (name, count) = split_count(clauses[0].trim())
  if Keyword.of(name) == :renumber {
    fail entry.mistake("'renumber' goes on a line by itself, with no count, directions or note")
  }

  :call(Call {
    name: Name(name),
    count: if count is some(digits) { read_count(entry, digits) } else { 1 },
    manner: directions.read(clauses[1..], entry.line),
    notes: notes_of(entry, :whole_move),
    cast,
  })
}

pub fn read_count(entry: Entry, digits: Str) -> Count {
  if digits.parse_digits(10) is some(number) and Count.of(number) is some(count) { return count }
  fail entry.mistake("expected a number from 1 to {max_beats}, but found '{digits}'")
}

fn notes_of(entry: Entry, about: Subject) -> Notes {
  typed = entry.note else return []
  note = Note(typed, about) catch _ {
    fail entry.mistake("this note has a '[' with no ']' to close it")
  }

  [Frozen.of(note)]
}
