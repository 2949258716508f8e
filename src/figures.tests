fn entry_of(source: Str) -> Entry { outline.read(source, _ => false)[0] }

fn form_of(body: Str) -> Form { read_part(entry_of(body), everyone).form }

fn mistake_in(body: Str) -> Text {
  _ = form_of(body) catch e { return "{e.line}: {e.message}" }
  "none"
}

test "a step may take several lines, each with its note" {
  step = read_step("slow", entry_of("step slow:\n  Left hold \"down\"\n  jump \"up\""))
  expect step == Step {
    name: :defined("slow"),
    footfalls: [:left, :hold, :jump],
    notes: [Frozen.of(Note("down", :line(0))), Frozen.of(Note("up", :line(2)))],
  }

  expect read_step("odd", entry_of("step odd:\n  hop\n  skip")) fails outline.Mistake {
    line: 3,
    ..,
  }
}

test "a step that holds only a wide space is refused" {
  space = each("\u{2003}", "\u{3000}")
  expect entry_of("step blank: {space}") fails outline.Mistake {
    line: 1,
    message: "nothing follows this colon, or is indented below it",
  }
}

test "a call has a name, a count and directions" {
  expect form_of("Side Step x3, facing in") == :call(Call {
    name: :defined("Side Step"),
    count: 3,
    manner: Manner { aim: :inward },
    notes: [],
    cast: everyone,
  })

  expect form_of("the xylophone") is :call(call) and call.name == :defined("the xylophone")
}

test "roles add up in a list, and narrow when they're nested" {
  expect form_of("tops, 3, and first corners: a") is :only(cast, _) and cast == [1, 2, 3, 6]
  expect mistake_in("tops:\n  a\n  bottoms: b")
    == "3: 'bottoms' names nobody here, in a block that's for 1, 2"
  expect mistake_in("partners mirror: evens: a")
    == "1: 'evens' names nobody here, in a block that's for 1, 3, 5"
  expect mistake_in(each("2: mirrored: 1: a", "2: partners mirror: 1: a")) == "none"
}

test "mistakes in a figure" {
  expect mistake_in(each("a x0", "0 times: a"))
    == "1: expected a number from 1 to 100000, but found '0'"
  expect mistake_in("a x99999999999999999999").starts_with("1: expected a number")
  expect mistake_in("tops and fool: a").starts_with("1: 'fool' isn't a role")
  expect mistake_in("together: others stand") == "1: someone has to dance while the others stand"
  expect mistake_in("twice: others stand").starts_with("1: 'others stand' goes on a line by itself")
}

type Mark = open | close | word

test "a note is refused just when a [ comes after its last ]" (marks: List<Mark>) {
  note = marks.map(mark => ["[", "]", "left "][Int(mark)]).join("")
  is_open = marks.last_where(mark => mark is not :word) == :open
  message = "2: this note has a '[' with no ']' to close it"
  expect mistake_in("twice:\n a \"{note}\"") == if is_open { message } else { "none" }

  step = entry_of("step a:\n hop \"{note}\"")
  if is_open {
    expect read_step("a", step) fails outline.Mistake { line: 2, .. }
  } else {
    _ = read_step("a", step)
  }
}

test "'renumber' takes no count, directions or note" {
  expect form_of(each("renumber", "ReNumber")) == :renumber
  expect form_of("renumber the set") is :call(_)
  expect mistake_in("twice:\n Renumber{each(" x1", " x2", ", to home", ", 6", " \"now\"")}")
    == "2: 'renumber' goes on a line by itself, with no count, directions or note"
}
