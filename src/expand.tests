import ./dancers { Number }
import ./helpers { report_on }
import ./samples { Role }

// Writes out the figure called "it", for the first side.
fn score_of(source: Str) -> Score {
  written = book.read(source + "\nstep single: step hop \"wave left\"")
  var expander = Expander(written, written.sides[0])
  expander.check_figures()
  call = Call {
    name: :defined("it"),
    count: 1,
    manner: Manner {},
    notes: [],
    cast: dancers.everyone,
  }

  expander.score(Part { line: 0, form: :call(call) })
}

fn mistake_in(source: Str) -> Text {
  _ = score_of(source) catch e { return "{e.line}: {e.message}" }
  "none"
}

test "a count makes one long move of a step, and repeats a figure" {
  cues = score_of("figure it: inner x2\nfigure inner: 3: Single x3").cues
  expect cues.map(cue => "{cue.number} {cue.figure.spelled()} {cue.start}..{cue.end()}")
    == ["3 it 0..6", "3 it 6..12"]
}

test "each way of asking for three in a row gives three" {
  body = each("inner x3", "3 times: inner", "together: in sequence:\n inner\n inner\n inner")
  written = score_of("figure it: {body}\nfigure inner: 3: single")
  expect written.beats == 6 and written.cues.map(cue => Int(cue.start)) == [0, 2, 4]
}

test "each role gives its part to the dancers that README.md lists" {
  (roles, expected) = each(
    ("all, everyone, partners", "123456"),
    ("odds", "135"),
    ("evens", "246"),
    ("tops, top partners", "12"),
    ("middles, middle partners, third corners", "34"),
    ("bottoms, bottom partners", "56"),
    ("ends", "1256"),
    ("first corners", "16"),
    ("second corners", "25"),
  )

  for role in roles.split(',') {
    expect score_of("figure it: {role}: single").cues.map(cue => "{cue.number}").join("")
      == expected
  }
}

test "a side's own step and lead are used in the book's figures" {
  move = score_of("figure it: single\nside Vale:\n lead: right\n step single: caper").cues[0].move
  expect move.footfalls == [:caper] and move.lead == :right
}

test "a mirror reaches the notes, and two mirrors cancel" {
  body = "first corners: single, to place 3, passing left, half turn right"
  expect score_of("figure it: mirrored: {body}").cues[0].move.notes[0].text == "wave right"
  expect score_of("figure it: mirrored: mirrored: {body}") == score_of("figure it: {body}")
}

test "what's in brackets is left by a mirror in a named figure, and by a second one" {
  inner = "figure inner: mirrored: 1: turn\nstep turn: hop \"[right] round, left up\""
  (body, expected) =
    each(("inner", "right round, right up"), ("mirrored: inner", "right round, left up"))
  expect score_of("figure it: {body}\n{inner}").cues[0].move.notes[0].text == expected
}

test "figures that can't be danced" {
  expect mistake_in("figure it: single\nfigure spare: dubble")
    == "2: there's no step or figure called 'dubble'"
  expect mistake_in("figure it: a\nfigure a: twice: it")
    == "2: 'it' is part of itself, so it would never end"
  expect mistake_in("figure it: a, up 1\nfigure a: single").starts_with("1: 'a' is a figure, and")
  expect mistake_in("figure it: stand, up 1").starts_with("1: a dancer can turn while standing")
}

test "figures that are too large are refused before they're written out" {
  body = each("single x50001", "100000 times: 1000 times: single")
  expect mistake_in("figure it: {body}") == "1: a figure can't be longer than 100000 beats"
  expect mistake_in("figure it: together:" + "\n stand x100000".repeat(3))
    == "4: a figure can't give more than 1200000 beats of instructions"

  chain = List.filled_by(600, n => "figure f{n}: f{n + 1}\n").join("")
  expect mistake_in(chain) == "1: the figures in this one are nested too deeply"
}

// Each of these lasts 100,000 beats.
table Longest | text: Str {
  step        | "stand x100000"
  block       | "twice: stand x50000"
  figure      | "short x100"
  mirrored    | "mirrored: stand x100000"
  partners    | "partners mirror: 100 times: short"
  solo        | "100 times: 1: short"
}

type Keeper = phrases | unused_figures | nested_figures
type Uses = List<Longest> where it.size <= 14

test "a file is refused if it writes out too much in all, wherever that's kept" (
  uses: Uses,
  keeper: Keeper,
) {
  var source =
    "figure short: stand x1000\nfigure f0: stand\ntune T: A: 1 bar\ndance D:\n tune: T\n A: f0\n"
  for n, use in uses {
    source.add(match keeper {
      :phrases => " A: {use.text}\n"
      :unused_figures => "figure f{n + 1}: {use.text}\n"
      :nested_figures => "figure f{n + 1}: together:\n 1: {use.text}\n 2: f{n}\n"
    })
  }

  outcome = report_on(source).text catch Mistake(e) { e.message }

  // A nested figure is written out once more, inside the next.
  longest_figures = if keeper is :nested_figures { 2 * uses.size - 1 } else { uses.size }
  expect outcome.starts_with(if longest_figures < 10 { "D: " } else { "the figures so far" })
}

type Few = Int where 1 <= it <= 4

const amounts: List<Text> = [
  "eighth", "quarter", "three-eighths", "half", "five-eighths", "three-quarter", "seven-eighths",
  "whole",
]

test "a circle needs a beat for each eighth, as the side steps it, and a turn doesn't" (
  shared_beats: Few,
  own_beats: Few?,
  count: Few,
  is_danced: Bool,
) {
  beats = (own_beats else shared_beats) * count
  var rest = "step walk:{" step".repeat(shared_beats)}\n"
  if own_beats is some(own) { rest.add("side Vale: step walk:{" hop".repeat(own)}\n") }
  if not is_danced { rest.add("figure it: walk\n") }
  for index, amount in amounts {
    line = "figure {if is_danced { "it" } else { "spare" }}: twice: walk x{count}, {amount}"
    expect mistake_in("{line} turn left\n{rest}") == "none"
    for circle in ["round the set clockwise", "round partner anticlockwise"] {
      expected: Text = if index < beats {
        "none"
      } else {
        "1: an eighth of a circle in a beat is the most, so this one needs {index + 1} beats, and has {beats}"
      }

      expect mistake_in("{line} {circle}\n{rest}") == expected
    }
  }
}

type Block = role(Role) | mirrored | partners_mirror | twice | others_stand
type Blocks = List<Block> where it.size <= 4

// Puts the line inside the blocks, the first of which is the innermost.
fn nested(line: Str, blocks: [Block]) -> Text {
  var text: Text = line
  for block in blocks {
    inside = "\n{text}".replace("\n", "\n ")
    text = match block {
      :role(role) => "{role.text}:{inside}"
      :mirrored => "mirrored:{inside}"
      :partners_mirror => "partners mirror:{inside}"
      :twice => "twice:{inside}"
      :others_stand => "together:{inside}\n others stand"
    }
  }

  "\n{text}".replace("\n", "\n ")
}

// Whether anyone is left dancing this number's part, once it has been through the blocks.
fn survives(number: Int, blocks: [Block]) -> Bool {
  block = blocks.first() else return true
  partner = [2, 1, 4, 3, 6, 5][number - 1]
  match block {
    :role(role) => role.members.contains("{number}") and survives(number, blocks[1..])
    :mirrored => survives(partner, blocks[1..])
    :partners_mirror =>
      number % 2 == 1 and (survives(number, blocks[1..]) or survives(partner, blocks[1..]))
    :twice | :others_stand => survives(number, blocks[1..])
  }
}

test "a line that names a figure is refused just when nobody would dance any of it" (
  blocks: Blocks,
  first: Number,
  second: Number,
  is_sides_own: Bool,
  is_danced: Bool,
) {
  var source = "figure {if is_danced { "it" } else { "spare" }}:{nested("salute", blocks)}\n"
  if not is_danced { source.add("figure it: single\n") }
  if is_sides_own { source.add("figure salute: single\nside Vale:\n ") }
  source.add("figure salute:\n  {first}: single\n  {second}: stand")

  outcome = mistake_in(source)
  if survives(first, blocks) or survives(second, blocks) {
    expect outcome == "none"
  } else if dancers.everyone.any(number => survives(number, blocks)) {
    expect outcome.starts_with("{blocks.size + 2}: 'salute' has a part for nobody here")
  } else {
    expect outcome.contains("' names nobody here")
  }
}

test "a role may leave out all of a figure that's named further in" {
  source = "figure it: tops: both\nfigure both:\n 1: single\n low\nfigure low: bottoms: single"
  expect score_of(source).cues.map(cue => Int(cue.number)) == [1]
}

test "a role keeps the waits before and between its moves, and its standing, but no wait after" {
  (body, starts, beats) = each(
    ("1: turns", "0", 2),
    ("3: turns", "2", 4),
    ("5: turns", "4", 7),
    ("3: turns x2", "2 9", 11),
    ("twice: 3: turns", "2 6", 8),
  )

  written = score_of("figure it: {body}\nfigure turns:\n 1: single\n 3: single\n 5: stand x3")
  expect written.cues.map(cue => "{cue.start}").join(" ") == starts and written.beats == beats
}

// Where else the name of one of Vale's own steps or figures appears.
table Mention    | is_enough: Bool {
  nowhere        | false
  shared_step    | true
  shared_figure  | true
  in_dance       | true
  in_other_dance | true
  in_shared      | true
  in_replaced    | true
  in_own_figure  | true
  in_other_side  | false
  in_note        | false
}

// Vale's own definition is on line 2. If a line names it, that's inside the blocks.
fn file_with(own: Str, mention: Mention, blocks: [Block]) -> Text {
  var source = """
    side Vale:
     {own}
     figure replaced: <in_own_figure>
    side Hill:
     step galley: hop
     figure replaced: <in_other_side>
    figure replaced: <in_replaced>
    figure spare: <in_shared>
    tune T: A: 1 bar
    dance D:
     tune: T
     A: stand "{if mention is :in_note { "galley" } else { "" }}"
     A: <in_dance>
    dance Other:
     tune: T
     A: <in_other_dance>

    """

  if mention is :shared_step { source.add("step GALLEY: jump") }
  if mention is :shared_figure { source.add("figure GALLEY: stand") }
  source = source.replace("<{mention.name}>", nested("GALLEY x2", blocks).replace("\n", "\n "))
  for place in Mention.all { source = source.replace("<{place.name}>", "stand") }
  source
}

fn outcome_for(side: Str, source: Str) -> Text {
  report_on(source, dance: "D", side: side).text catch Mistake(e) { "{e.line}: {e.message}" }
}

test "a side's own step or figure has to replace a shared one, or be named" (blocks: Blocks) {
  // Blocks that leave nobody in are refused for that.
  is_for_someone = dancers.everyone.any(number => survives(number, blocks))
  for own in ["step Galley: hop", "figure Galley: stand"] {
    for mention in Mention.all {
      source = file_with(own, mention, if is_for_someone { blocks } else { [] })
      expected = if mention.is_enough { "D (Vale): " } else { "2: for Vale, 'Galley' replaces no" }
      expect outcome_for("Vale", source).starts_with(expected)

      // A side that isn't asked for isn't checked.
      if mention is :in_other_side { expect outcome_for("Hill", source).starts_with("D (Hill): ") }
    }
  }
}

test "'renumber' takes no beats, and several with no beat between them count as the first" {
  written = score_of("""
    figure it:
      renumber
      mirrored: turn x2
      renumber
    figure turn:
      renumber
      single
      renumber
    """)

  expect written.beats == 4 and written.renumbers == Map.of_pairs([(0, 2), (2, 8), (4, 8)])
}

test "a figure may be nothing but 'renumber', however often it's repeated" {
  written = score_of("figure it: 100000 times: swap x100000\nfigure swap: renumber")
  expect written == Score.renumber(2)
}

test "'renumber' is refused just when a block around it isn't for the whole set" (
  blocks: Blocks,
  is_named: Bool,
  is_danced: Bool,
) {
  body = nested(if is_named { "chorus" } else { "renumber" }, blocks)
  var source = "figure swap: renumber\nfigure {if is_danced { "it" } else { "spare" }}:{body}\n"
  if not is_danced { source.add("figure it: single\n") }
  outcome = mistake_in(source + "figure chorus:\n 3: single\n swap")

  innermost = blocks.find_where(block => block is not :mirrored | :twice) else {
    expect outcome == "none"
    return
  }

  if dancers.everyone.any(number => survives(number, blocks)) {
    line = if is_named { 1 } else { blocks.size + 3 }
    expect outcome.starts_with("{line}: 'renumber' is for the whole set")
    expect outcome.ends_with("(line {blocks.size + 2 - innermost})")
  } else {
    expect outcome.contains("' names nobody here")
  }
}

expect mistake_in("figure it: all:\n renumber")
  == "2: 'renumber' is for the whole set, so it can't be inside a role's block (line 1)"

test "a side's own figure that renumbers is refused in a block for that side alone" {
  source = """
    side Vale: figure turn: renumber
    side Hill: lead: right
    figure turn: stand x4
    tune T: A: 1 bar
    dance D:
      tune: T
      A: partners mirror: turn
    dance Other:
      tune: T
      A: together: renumber
    """

  expect outcome_for("Vale", source).starts_with("1: for Vale, 'renumber' is for the whole set")
  expect outcome_for("Hill", source) == "D (Hill): no problems\n"
}
