// Puts a command's whole output together, for each dance and side that was asked for.
import unicode { name_key }
import ./beats
import ./book { Book, Dance, Side }
import ./crib
import ./dancers { Dancer, everyone }
import ./diagram { Every }
import ./expand { Expander }
import ./faults { is_faultless }
import ./outline { Mistake }
import ./passages { Bars, Passage, set_to_music }
import ./problems

pub type View = problems_only | crib(dancer: Text?) | diagram(Every, Bars) | beats(Bars)

pub data Request { view: View, dance: Text?, side: Text? }
pub data Report { text: Text, has_problems: Bool }
pub data NotFound { message: Text }

pub fn write(book: Book, request: Request) -> Report {
  claim if succeeds {
    result.has_problems == any set_to_music(_, _, _) returned danced { not is_faultless(danced) }
  }

  // Unless a name narrows it, every dance is tried as every side dances it.
  claim if succeeds and request.names_nothing() {
    every dance in book.dances { was_tried(dance, book.sides) }
  }

  // No message is left out.
  claim if succeeds {
    every problems.describe_all(_, _) returned found {
      every line in found { result.text.contains(line) }
    }
  }

  // What's shown is the dance that was checked.
  claim before show(_, _, _, shown) { last problems.describe_all(shown, _) returned _ }

  sides = choose_sides(book, request)
  for side in sides {
    Expander(book, side).check_figures() catch e { fail blame(side, e) }
  }

  var pages = List<Text>(), has_problems = false
  dances = choose(book.dances, "dance", request.dance, dance => dance.name)
  for dances_done, dance in dances {
    invariant have_every_message(pages)

    for sides_done, side in sides {
      invariant every done in dances[..dances_done] { was_tried(done, sides) }
      invariant was_tried(dance, sides[..sides_done])

      danced = set_to_music(book, side, dance) catch e { fail blame(side, e) }
      found = problems.describe_all(danced, side)
      pages.append(show(request.view, title(dance, side), side, danced))
      pages.push(verdict(title(dance, side), found))
      if not found.is_empty() { has_problems = true }
    }
  }

  Report { text: pages.join(if request.view is :problems_only { "" } else { "\n" }), has_problems }
}

spec fn Request.names_nothing(self) -> Bool {
  @dance is none and @side is none and @view is not :crib(some(_))
}

spec fn was_tried(dance: Dance, sides: [Side]) -> Bool {
  every side in sides {
    any set_to_music(_, team, tried) returned _ { identical(team, side) and tried == dance }
  }
}

spec fn have_every_message(pages: [Text]) -> Bool {
  every problems.describe_all(_, _) returned found {
    every line in found {
      any text in pages { text.contains(line) }
    }
  }
}

fn show(view: View, heading: Str, side: Side, danced: [Passage]) -> List<Text> {
  match view {
    :problems_only => []
    :crib(wanted) => choose_dancers(side, wanted).map(dancer => {
      page("{heading}: crib sheet for {side.label(dancer)}", crib.write(danced, dancer))
    })
    :diagram(every, bars) => [
      page("{heading}: diagrams", diagram.legend + or_no_bars(diagram.write(danced, every, bars))),
    ]
    :beats(bars) => [page("{heading}: beat by beat", or_no_bars(beats.write(danced, side, bars)))]
  }
}

fn or_no_bars(take shown: Text) -> Text {
  if shown.is_empty() { "\nThe dance ends before these bars.\n" } else { shown }
}

fn page(heading: Str, body: Str) -> Text {
  "{heading}\n{"=".repeat(unicode.display_width(heading))}\n{body}"
}

// A dancer's name also picks out the sides that they dance with.
fn choose_sides(book: Book, request: Request) -> List<Side> {
  named = choose(book.sides, "side", request.side, side => side.name)
  :crib(some(wanted)) = request.view else return named
  sides = named.filter(side => side.find_dancer(wanted) is not none)
  if sides.is_empty() {
    fail NotFound { message: "there's no dancer called '{wanted}'; give a name, or 1 to 6" }
  }

  sides
}

fn choose_dancers(side: Side, wanted: Text?) -> List<Dancer> {
  name = wanted else return everyone
  everyone.filter(dancer => side.find_dancer(name) == dancer)
}

// Returns the item with the wanted name, or all of them if no name is given.
fn choose<T: Copy>(items: [T], kind: Str, wanted: Text?, name_of: fn(T) -> Text?) -> List<T> {
  if items.is_empty() { fail NotFound { message: "the file has no {kind}" } }

  name = wanted else return items
  chosen = items.filter(item => name_of(item).map(each => name_key(each)) == name_key(name))
  if not chosen.is_empty() { return chosen }

  known = items.filter_map(name_of).map(each => "'{each}'").join(", ")
  fail NotFound {
    message: "there's no {kind} called '{name}'; the file has {if known == "" { "none" } else { known }}",
  }
}

// A figure may be a mistake for one side only, as when that side lacks one of its steps.
fn blame(side: Side, mistake: Mistake) -> Mistake {
  name = side.name else return mistake
  Mistake(mistake.line, "for {name}, {mistake.message}")
}

fn title(dance: Dance, side: Side) -> Text {
  if side.name is some(name) { "{dance.name} ({name})" } else { dance.name }
}

fn verdict(heading: Str, found: [Text]) -> Text {
  claim every line in found { result.contains(line) }

  if found.is_empty() { return "{heading}: no problems\n" }
  "{heading}: {found.size.with_noun("problem", "problems")}\n  {found.join("\n  ")}\n"
}
