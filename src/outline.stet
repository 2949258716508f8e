// Reads a file's lines into a tree. A colon opens a block, whose contents either follow on the same
// line or are indented below it.
import unicode

// Something in the file that can't be understood, or can't be danced at all.
pub data Mistake { line: Int, message: Text }

pub fn Mistake.new(line: Int, message: Str) -> Mistake { Mistake { line, message } }

pub data Entry {
  line: Int,
  text: Text,          // with single spaces between its words
  note: Text? = none,  // what's in quotes after the text
  has_colon: Bool = false,
  children: List<Entry> = [],
}

pub fn Entry.mistake(self, message: Str) -> Mistake { Mistake(@line, message) }

// The text in the form in which keywords and names are compared.
pub fn Entry.key(self) -> Text { unicode.name_key(@text) }

// Keeps recursion off the end of the stack.
const max_nesting = 100

type Line { number: Int, indent: Text, pieces: List<Text>, note: Text?, opens_block: Bool }

// A block has to hold something, unless it's at the top level and `may_be_empty` says otherwise.
pub fn read(source: Str, may_be_empty: fn(Entry) -> Bool) -> List<Entry> {
  var lines = Deque<Line>()
  for index, text in source.trim_prefix("\u{feff}").lines() {
    if read_line(index + 1, text) is some(line) { lines.push_back(line) }
  }

  entries = read_block(edit lines, "", 0, may_be_empty)
  if lines.first() is some(stray) {
    fail Mistake(stray.number, "this line isn't lined up with those above it, or under a colon")
  }

  entries
}

// Returns none for a line that's blank or only a comment.
fn read_line(number: Int, typed: Str) -> Line? {
  // These look like the end of a line, so in a comment they would hide the next one.
  if typed.char_list()
      .any(c => c is '\r' | '\u{b}' | '\u{c}' | '\u{85}' | '\u{2028}' | '\u{2029}') {
    fail control_character(number)
  }

  (code, note) = split_note(number, plain(typed))
  if (code + (note else "")).char_list().any(c => c != '\t' and c.is_unsafe_to_print()) {
    fail control_character(number)
  }

  if code.is_blank() and note is none { return none }

  var pieces = code.split(':').map(piece => piece.words().list().join(" "))
  opens_block = code.trim_end().ends_with(":") and note is none
  if opens_block { _ = pieces.pop() }
  if pieces.has("") {
    fail Mistake(number, "a colon or a note needs some words before it")
  }

  Line { number, indent: code[..code.size - code.trim_start().size], pieces, note, opens_block }
}

fn control_character(line: Int) -> Mistake {
  Mistake(line, "this line has a control character in it")
}

// Word processors put in curly quotes and odd spaces unasked.
fn plain(typed: Str) -> Text {
  var text = ""
  for c in typed.chars {
    is_odd_space = c.is_space() and not c.is_unsafe_to_print()
    text.push_char(if c is '“' | '”' { '"' } else if is_odd_space { ' ' } else { c })
  }

  text
}

// Separates a line's words from its note, and drops any comment.
fn split_note(number: Int, text: Str) -> (Text, Text?) {
  (code, quoted) = text.cut('"')
  if code.has('#') { return (code.cut('#').0, none) }

  rest = quoted else return (code, none)
  (note, some(after)) = rest.cut('"') else fail Mistake(number, "this note has no closing quote")
  if not after.cut('#').0.is_blank() { fail Mistake(number, "a note has to end its line") }

  (code, note.replace("\t", " "))
}

fn read_block(
  edit lines: Deque<Line>,
  indent: Str,
  depth: Int,
  may_be_empty: fn(Entry) -> Bool,
) -> List<Entry> {
  var entries = List<Entry>()
  while lines.first()?.indent == indent and lines.pop_front() is some(line) {
    entries.push(read_entry(edit lines, line, 0, depth, may_be_empty))
  }

  entries
}

// Reads the entry that begins at one of a line's pieces, with all that's inside it.
fn read_entry(
  edit lines: Deque<Line>,
  line: Line,
  piece: Size,
  depth: Int,
  may_be_empty: fn(Entry) -> Bool,
) -> Entry {
  if depth == max_nesting {
    fail Mistake(line.number, "blocks are nested more than {max_nesting} deep")
  }

  var entry = Entry { line: line.number, text: line.pieces[piece] }
  entry.has_colon = piece + 1 < line.pieces.size or line.opens_block
  if piece + 1 < line.pieces.size {
    entry.children.push(read_entry(edit lines, line, piece + 1, depth + 1, may_be_empty))
  } else if line.opens_block {
    indent: Text = lines.first()?.indent else ""
    if indent == line.indent or not indent.starts_with(line.indent) {
      if depth == 0 and may_be_empty(entry) { return entry }
      fail entry.mistake("nothing follows this colon, or is indented below it")
    }

    entry.children = read_block(edit lines, indent, depth + 1, may_be_empty)
  } else {
    entry.note = line.note
  }

  entry
}
