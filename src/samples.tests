// Dances for tests to generate, and the text of a file that holds one.
import ./floor { Hand, Point }
import ./helpers { first_dance, report_on }
import ./model
import ./passages { Passage }
import ./performance { Frame }
import ./report { Report, View }

pub table Role  | text: Str       | members: Str {
  tops          | "tops"          | "12"
  first_corners | "first corners" | "16"
  evens         | "evens"         | "246"
  ends_and_3    | "ends and 3"    | "12356"
}

// `salute` is a figure, and the other names are steps.
pub table Line | called: Str | count: Int | directions: Str {
  stand        | "stand"     | 1          | ""
  rest         | "stand"     | 5          | ""
  spin         | "stand"     | 2          | ", whole turn left"
  pause        | "pause"     | 2          | ""
  cross        | "double"    | 1          | ", facing partner, to partner, passing right"
  corner       | "single"    | 3          | ", facing opposite, to opposite"
  aside        | "single"    | 1          | ", forward 1, left 0.7, eighth turn left"
  gip          | "single"    | 2          | ", half round partner clockwise"
  round        | "stamp"     | 3          | ", three-eighths round set anticlockwise"
  place        | "double"    | 1          | ", facing in, to place 3, passing left"
  dash         | "stamp"     | 1          | ", to partner"
  capers       | "slow"      | 1          | ", facing out, down 1, out 0.25"
  march        | "double"    | 1          | ", forward 9"
  salute       | "salute"    | 1          | ""
}

pub fn Line.text(self) -> Text {
  if @count == 1 { "{@called}{@directions}" } else { "{@called} x{@count}{@directions}" }
}

// Each change defines a new figure from the one before.
pub type Change =
  | then(Line)
  | beside(Role, Line)
  | only(Role)
  | others_stand
  | twice
  | mirrored
  | partners_mirror

type Changes = List<Change> where it.size <= 7

// These follow the changes, since most of those can't hold a `renumber`. `move_on` takes everyone
// one place round the set and renumbers, and `again` adds the figure as the changes left it.
pub type Sequel = renumber | renumber_first | move_on | again | twice | mirrored

type Sequels = List<Sequel> where it.size <= 4

// A figure that leaves nobody a part is refused, which expand.tests tries.
pub data Figure { first: Line, changes: Changes, sequels: Sequels = [] } where keep_someone(changes)

fn keep_someone(changes: [Change]) -> Bool {
  var has_part = List.filled(6, true)
  for change in changes {
    before = copy has_part
    has_part = List.filled_by(6, index => match change {
      :then(_) | :others_stand => true
      :beside(role, _) => before[index] or role.members.contains("{index + 1}")
      :only(role) => before[index] and role.members.contains("{index + 1}")
      :twice => before[index]
      :mirrored => before[index ^ 1]
      :partners_mirror => before[index - index % 2]
    })

    if not has_part.has(true) { return false }
  }

  true
}

// A figure seldom fits a phrase by chance, so some phrases are cut to within a beat of its length.
pub type Music = twelve_beats | eight_beats | one_beat | exact | a_beat_short | a_beat_long

pub data Section { figure: Figure, music: Music }

pub data Team { lead: Hand, has_own_steps: Bool, has_own_salute: Bool, has_names: Bool }

type Sections = List<Section> where it.size <= 3

pub data Sample { earlier: Sections, last: Section, team: Team }

pub fn Sample.sections(self) -> List<Section> { @earlier + [@last] }

const names: List<Text> = ["Ann", "Bea", "Cat", "Dot", "Eve", "Fay"]

pub const next_places: List<Int> = [2, 4, 1, 6, 3, 5]

pub fn Team.label(self, dancer: Int) -> Text {
  if @has_names { "{names[dancer - 1]} ({dancer})" } else { "No. {dancer}" }
}

pub fn Team.label_as(self, dancer: Int, number: Int) -> Text {
  if number == dancer { @label(dancer) } else { "{@label(dancer)} as {number}" }
}

// Returns the line of steps that this team dances for a line that may name a figure.
pub fn Team.version_of(self, line: Line) -> Line {
  if line is not :salute { line } else if @has_own_salute { :capers } else { :aside }
}

pub fn Team.footfalls(self, line: Line) -> List<Text> {
  danced = @version_of(line)
  all = "{stepping(danced.called, @has_own_steps)} ".repeat(danced.count)
  all.words().map(word => "{word}")
}

table stepping(step: Str, is_own: Bool) -> Str {
  "double" | false => "step step step hop"
  "double" | true  => "hop step right"
  "single" | _     => "step hop"
  "stamp"  | false => "left"
  "stamp"  | true  => "right hold"
  "slow"   | _     => "caper hold together hop jump"
  _        | _     => "stand"
}

// Returns the number of bars, and the beats in each.
pub fn Section.metre(self, team: Team) -> (Int, Int) {
  beats = model.length(@figure, team)
  match @music {
    :twelve_beats => (4, 3)
    :eight_beats => (2, 4)
    :one_beat => (1, 1)
    :exact => if beats % 2 == 0 { (beats / 2, 2) } else { (1, beats) }
    :a_beat_short => (max(beats - 1, 1), 1)
    :a_beat_long => (1, beats + 1)
  }
}

// `prefix` goes before each phrase's figure. Vale is the sample's team, and Hill has its own ways.
pub fn Sample.file(self, prefix: Str = "") -> Text {
  var tune = "tune T:\n", dance = "dance D:\n tune: T\n", definitions = ""
  for step in ["double", "single", "stamp", "slow", "pause"] {
    definitions.add("step {step}: {stepping(step, false)}\n")
  }

  definitions.add("figure salute: {Line.aside.text()}\n")
  definitions.add("figure move on: together:\n")
  for index, place in next_places { definitions.add(" {index + 1}: single, to place {place}\n") }
  for n, section in @sections() {
    (bars, beats) = section.metre(@team)
    tune.add(" P{n}: {bars} bars of {beats} beats\n")
    dance.add(" P{n}: {prefix} f{n} {section.figure.changes.size + section.figure.sequels.size}\n")
    definitions.add(section.figure.definitions("f{n}"))
  }

  "{tune}{dance}{definitions}side Hill:\n lead: right\n step single: jump hold jump\n{@team.definition()}"
}

fn Figure.definitions(self, name: Str) -> Text {
  var text = "figure {name} 0: {@first.text()}\n"
  for n, change in @changes {
    last = "{name} {n}"
    body = match change {
      :then(line) => "\n {last}\n {line.text()}"
      :beside(role, line) => "together:\n {last}\n {role.text}: {line.text()}"
      :only(role) => "{role.text}: {last}"
      :others_stand => "together:\n {last}\n others stand"
      :twice => if n % 2 == 0 { "twice: {last}" } else { "{last} x2" }
      :mirrored => "mirrored: {last}"
      :partners_mirror => "partners mirror: {last}"
    }

    text.add("figure {name} {n + 1}: {body}\n")
  }

  for index, sequel in @sequels {
    n = @changes.size + index
    last = "{name} {n}"
    body = match sequel {
      :renumber => "\n {last}\n renumber"
      :renumber_first => "\n renumber\n {last}"
      :move_on => "\n {last}\n move on\n renumber"
      :again => "\n {last}\n {name} {@changes.size}"
      :twice => "{last} x2"
      :mirrored => "mirrored: {last}"
    }

    text.add("figure {name} {n + 1}: {body}\n")
  }

  text
}

fn Team.definition(self) -> Text {
  var text = "side Vale:\n lead: {@lead.name}\n"
  if @has_names { text.add(" dancers: {names.join(", ")}\n") }
  if @has_own_salute { text.add(" figure salute: {Line.capers.text()}\n") }
  if @has_own_steps {
    for step in ["double", "stamp"] { text.add(" step {step}: {stepping(step, true)}\n") }
  }

  text
}

pub fn Sample.report(self, view: View, prefix: Str = "") -> Report {
  report_on(@file(prefix), view, side: "Vale")
}

pub fn Sample.passages(self, prefix: Str = "") -> List<Passage> {
  first_dance(@file(prefix), side: 1)
}

// Returns every beat of the dance that was checked.
pub fn Sample.frames(self, prefix: Str = "") -> List<Frame> {
  @passages(prefix).flat_map(passage => passage.frames)
}

// Returns where each dancer is after each of those beats.
pub fn Sample.spots(self) -> List<List<Point>> {
  @frames().map(frame => frame.actions.map(action => action.after.at))
}
