const tune = "tune Jig:\n  A: 4 bars\n  Slow: 1 bar of 6 beats\n"

fn mistake_in(source: Str) -> Text {
  _ = read(source) catch e { return "{e.line}: {e.message}" }
  "none"
}

test "a dance finds its tune and phrases, in any order and case" {
  dance = read("Dance The Rose:\n  tune: JIG\n  slow: a\n  A: b\n" + tune).dances[0]
  expect dance.name == "The Rose"
  expect dance.sections.map(section => "{section.phrase.name} {section.phrase.beats()}")
    == ["Slow 6", "A 16"]
}

test "a side has its own dancers, lead and steps" {
  side = read("side Vale:\n  dancers: A, B, Zoë, D, E, F\n  lead: right\n  step a: hop").sides[0]
  expect side.name == "Vale" and side.lead == :right and side.definitions.keys() == ["a"]
  expect side.label(3) == "Zoë (3)" and side.find_dancer(each("ZOË", "3")) == 3
  expect side.find_dancer(each("G", "7")) is none
  expect read("").sides == [Side {}] and Side {}.label(3) == "No. 3"
}

test "mistakes in definitions" {
  expect mistake_in("jig a: b") == "1: expected 'step', 'figure', 'tune', 'dance' or 'side'"
  expect mistake_in(each("dance: a", "dance a")) == "1: expected a name and a colon after 'dance'"
  expect mistake_in("step a: hop\nfigure A: b") == "2: 'A' is defined twice"
  expect mistake_in("step {each("stand", "Others Stand", "a, b", "a x2")}: hop")
    .starts_with("1: a name can't")
  expect mistake_in("tune a: A: 4").starts_with("1: expected a length")
  expect mistake_in("tune a: A") == "1: expected a colon and one value after 'A'"
}

test "no step or figure can be called 'renumber'" {
  expect mistake_in("{each("", "side a: ")}{each("step renumber: hop", "figure RENUMBER: a")}")
    == "1: a step or figure can't be called 'renumber'"
}

test "mistakes in a dance" {
  expect mistake_in(each("dance a: A: b", "dance a: tune: Jig")).starts_with("1: a dance has 'tune")
  expect mistake_in("dance a:\n tune: Reel\n A: b") == "2: there's no tune called 'Reel'"
  expect mistake_in(tune + "dance a:\n tune: Jig\n C: b") == "6: 'Jig' has no phrase called 'C'"
  expect mistake_in(tune + "dance a:\n tune: Jig\n A").starts_with("6: expected a phrase and")
  expect mistake_in("tune t: A: 25000 bars\ndance a:\n tune: t\n A: b\n A: b")
    == "5: a dance can't be longer than 100000 beats"
}

test "mistakes in a side" {
  names = each("A, B", "A, B, C, D, E, a", "A, B, C, D, E,")
  expect mistake_in("side a: dancers: {names}").starts_with("1: expected six different names")
  expect mistake_in("side a: lead: both") == "1: the lead foot is 'left' or 'right'"
  expect mistake_in("side a:\n lead: left\n lead: right") == "3: 'lead' is defined twice"
  expect mistake_in("side a: fool: Tom") == "1: expected 'dancers', 'lead', 'step' or 'figure'"
}

test "a side may have any of its lines, or none, wherever it is in the file" {
  (has_names, has_lead, has_step) = (each(false, true), each(false, true), each(false, true))
  var source = "{each("", tune)}{each("side", "SIDE")} Upper Vale:{each("", " # why")}\n"
  if has_names { source.add("  dancers: A, B, C, D, E, F\n") }
  if has_lead { source.add("  lead: right\n") }
  if has_step { source.add("  step a: hop\n") }

  side = read(source + each("", "\n  # later\n", "step b: hop", "side Nether Vale:")).sides[0]
  expect side.name == "Upper Vale" and side.label(1) == if has_names { "A (1)" } else { "No. 1" }
  expect side.lead == if has_lead { :right } else { :left }
  expect side.definitions.size == if has_step { 1 } else { 0 }
}

test "a side needs its name and its colon, and no other block can be empty" {
  expect mistake_in(each("side a", "side a \"note\"", "side: lead: left"))
    == "1: expected a name and a colon after 'side'"
  expect mistake_in("side a:\nside A:") == "2: 'A' is defined twice"

  empty = each(
    "step a:",
    "figure a:",
    "tune a:",
    "dance a:",
    "side:",
    "sidestep a:",
    "figure side a:",
    "tune a: side b:",
    "side a: side b:",
    "side a: lead:",
    "side a: step b:",
    "figure a: twice:",
  )

  expect mistake_in(empty + each("", "\nside c:"))
    == "1: nothing follows this colon, or is indented below it"
  expect mistake_in("dance a:\n side b:")
    == "2: nothing follows this colon, or is indented below it"
}
