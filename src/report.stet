// Puts a command's whole output together, for each dance and side that was asked for.
import unicode { name_key }
import ./book { Book, Dance, Side }
import ./expand { Expander }
import ./outline { Mistake }
import ./passages { set_to_music }
import ./problems

pub data Request { dance: Text?, side: Text? }
pub data Report { text: Text, has_problems: Bool }
pub data NotFound { message: Text }

pub fn write(book: Book, request: Request) -> Report {
  sides = choose(book.sides, "side", request.side, side => side.name)
  for side in sides {
    Expander(book, side).check_figures() catch e { fail blame(side, e) }
  }

  var pages = List<Text>(), has_problems = false
  for dance in choose(book.dances, "dance", request.dance, dance => dance.name) {
    for side in sides {
      danced = set_to_music(book, side, dance) catch e { fail blame(side, e) }
      found = problems.describe_all(danced, side)
      pages.push(verdict(title(dance, side), found))
      if not found.is_empty() { has_problems = true }
    }
  }

  Report { text: pages.join(""), has_problems }
}

// Returns the item with the wanted name, or all of them if no name is given.
fn choose<T: Copy>(items: [T], kind: Str, wanted: Text?, name_of: fn(T) -> Text?) -> List<T> {
  if items.is_empty() { fail NotFound { message: "the file has no {kind}" } }

  name = wanted else return items
  chosen = items.filter(item => name_of(item).map(each => name_key(each)) == name_key(name))
  if not chosen.is_empty() { return chosen }

  known = items.filter_map(name_of).map(each => "'{each}'").join(", ")
  fail NotFound {
    message: "there's no {kind} called '{name}'; the file has {if known == "" { "none" } else { known }}",
  }
}

// A figure may be a mistake for one side only, as when that side lacks one of its steps.
fn blame(side: Side, mistake: Mistake) -> Mistake {
  name = side.name else return mistake
  Mistake(mistake.line, "for {name}, {mistake.message}")
}

fn title(dance: Dance, side: Side) -> Text {
  if side.name is some(name) { "{dance.name} ({name})" } else { dance.name }
}

fn verdict(heading: Str, found: [Text]) -> Text {
  if found.is_empty() { return "{heading}: no problems\n" }
  "{heading}: {found.size.with_noun("problem", "problems")}\n  {found.join("\n  ")}\n"
}
