import random

fn shape(entries: [Entry]) -> Text {
  entries.map(entry => "{entry.text}({entry.note else shape(entry.children)})").join(" ")
}

fn shape_of(source: Str) -> Text {
  shape(read(source, _ => false)) catch e { "{e.line}: {e.message}" }
}

test "a block is the same on one line or indented" {
  source = each("a: b: c\nd", "a: b:\n  c\nd", "a:\r\n\tb:\r\n\r\n # why\r\n\t\tc\r\nd\r\n")
  expect shape_of(source) == "a(b(c())) d()"
}

test "a block may be empty only at the top level, and only if the caller allows it" {
  expect shape(read("a:\nb: c", entry => entry.text == "a")) == "a() b(c())"
  expect read("a:\nb:", entry => entry.text == "a") fails Mistake { line: 2, .. }
  expect read(each("b: a:", "b:\n a:"), _ => true) fails Mistake { .. }
}

test "a note may hold anything but a quote" {
  expect shape_of(`a   b: c "x: #1, y" # "z`) == "a b(c(x: #1, y))"
  expect shape_of("\u{feff}a\u{a0}b “curly”") == "a b(curly)"
  expect shape_of(`a # "not a note`) == "a()"
}

test "mistakes give their line" {
  unaligned = "this line isn't lined up with those above it, or under a colon"
  expect shape_of("a\n  b") == "2: {unaligned}"
  expect shape_of("a:\n    b\n  c") == "3: {unaligned}"
  expect shape_of("a:\n b\n\tc") == "3: {unaligned}"
  expect shape_of(each("a:\nb", "a:")) == "1: nothing follows this colon, or is indented below it"
  expect shape_of(each("a:: b", `a: "b"`, ":")) == "1: a colon or a note needs some words before it"
  expect shape_of(`a "b`) == "1: this note has no closing quote"
  expect shape_of(`a "b" c`) == "1: a note has to end its line"
  expect shape_of("a\u{1b}[2J") == "1: this line has a control character in it"
  expect shape_of("a:".repeat(100) + "b") == "1: blocks are nested more than 100 deep"
}

const vale: Str = embed "../dances/vale.morris"

// A tab, and all of Unicode's space separators.
const spaces: Str = " \t\u{a0}\u{1680}\u{2000}\u{2001}\u{2002}\u{2003}\u{2004}\u{2005}\u{2006}\u{2007}\u{2008}\u{2009}\u{200a}\u{202f}\u{205f}\u{3000}"

test "a file reads the same with any kinds of space" (seed: u64) {
  var rng = random.new(seed), retyped = ""
  kinds = spaces.char_list()
  for line in vale.lines() {
    indent = line.size - line.trim_start().size
    for column, c in "{line} ".char_list() {
      space = kinds[rng.below(kinds.size)]

      // A tab doesn't line up with a space, so it can't replace one in an indent.
      retyped.push_char(if c != ' ' or (space == '\t' and column < indent) { c } else { space })
    }

    retyped.add("\n")
  }

  expect read(retyped, _ => false) == read(vale, _ => false)
}

test "each kind of line break ends its line or is refused, wherever it is" {
  line = each("", "a", "a # why", "# why", `a "note"`, `a "note" # why`, `a "open`)
  source = "{line}{each("\r\n", "\r", "\u{b}", "\u{c}", "\u{85}", "\u{2028}", "\u{2029}")}b"
  expected = if source.has('\n') {
    shape_of("{line}\nb")
  } else {
    "1: this line has a control character in it"
  }

  expect shape_of(source) == expected
}
