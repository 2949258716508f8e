// A plain model of a sample's timing, footwork and numbers, from README.md and NOTES.md. All that
// it takes from the program is where the dancers are when they renumber.
import ./floor { Hand, Point }
import ./samples { Figure, Line, Sample, Team, next_places }

// One dancer's beat.
pub data Footing {
  number: Int,
  becomes: Int? = none,  // a new number that's taken after this beat, in the same phrase
  instructions: Int,
  step: Text?,
  begins: Text?,  // the words of a move that begins on this beat
  is_waiting: Bool = false,
  is_cut_off: Bool = false,  // whether the music ends before this beat's move does
  feet: Text,                // as on a crib sheet
  free: Hand?,
  wrong_foot: Hand?,
}

pub data Beat {
  phrase: Int,
  bar: Int,
  beat: Int,
  overrun: Int,                   // on a phrase's last beat, how many beats of its figure are left
  empty_places: List<List<Int>>,  // for each `renumber` that's flagged on this beat
  dancers: List<Footing>,
}

data Instruction { number: Int, start: Int, words: Text, footfalls: List<Text>, lead: Hand }

const everyone: List<Int> = [1, 2, 3, 4, 5, 6]

pub const homes: List<Point> = [
  (-100, 200),
  (100, 200),
  (-100, 0),
  (100, 0),
  (-100, -200),
  (100, -200),
].map(((x, y)) => Point { x, y })

pub fn dance(sample: Sample) -> List<Beat> {
  var beats = List<Beat>(), bar = 0, numbers = copy everyone
  spots = [homes] + sample.spots()
  for phrase, section in sample.sections() {
    (written, renumbers) = write_out(section.figure, sample.team)
    (bars, per_bar) = section.metre(sample.team)
    music = bars * per_bar
    parts = everyone.map(number => written.filter(each => each.number == number))
    for beat in 0..music {
      if beat % per_bar == 0 { bar += 1 }
      var empty_places = List<List<Int>>()
      if beat == 0 and renumbers.has(0) {
        renumber(edit numbers, spots[beats.size], edit empty_places)
      }

      var dancers = List.filled_by(6, index => {
        free = if beats.last() is some(last) { last.dancers[index].free } else { none }
        footing_at(numbers[index], parts[numbers[index] - 1], beat, music, free)
      })

      if renumbers.has(beat + 1) {
        renumber(edit numbers, spots[beats.size + 1], edit empty_places)
      }

      for index, number in numbers {
        if number != dancers[index].number { dancers[index].becomes = number }
      }

      overrun = if beat == music - 1 { max(last_end(written) - music, 0) } else { 0 }
      beats.push(Beat { phrase, bar, beat: beat % per_bar + 1, overrun, empty_places, dancers })
    }
  }

  beats
}

fn renumber(edit numbers: List<Int>, spots: [Point], edit flagged: List<List<Int>>) {
  taken = spots.filter_map(spot => {
    everyone.first_where(
      place => F64(spot.x - homes[place - 1].x).hypot(F64(spot.y - homes[place - 1].y)) < 50.0
    )
  })

  empty = everyone.filter(place => not taken.has(place))
  if empty.is_empty() { numbers = taken } else { flagged.push(empty) }
}

fn Instruction.end(self) -> Int { @start + @footfalls.size }

fn footing_at(number: Int, part: [Instruction], beat: Int, music: Int, free: Hand?) -> Footing {
  instructions = part.count(each => each.start <= beat < each.end())
  var footing = Footing {
    number,
    instructions,
    step: none,
    begins: none,
    feet: ".",
    free: none,
    wrong_foot: none,
  }

  kept = without_overlaps(part)
  move = kept.first_where(each => each.start <= beat < each.end()) else return footing
  footing.step = move.words.cut(',').0.cut(' ').0
  footing.is_waiting = footing.step == "stand" and not move.words.has(',')
  footing.is_cut_off = move.end() > music
  if move.start == beat {
    footing.begins = if footing.is_cut_off { "{move.words} (cut off)" } else { move.words }
  }

  footfall = move.footfalls[beat - move.start]
  match footfall {
    "stand" => {}
    "jump" | "together" => footing.feet = footfall
    "hold" => (footing.feet, footing.free) = ("-", free)
    "hop" => (footing.feet, footing.free) = ("hop", free else move.lead)
    else => {
      foot = Hand.from_name(footfall) else free else move.lead
      letter = if foot == :left { "L" } else { "R" }
      footing.feet = if footfall == "caper" { "caper-{letter}" } else { letter }
      footing.free = other(foot)
      if footing.free == free { footing.wrong_foot = foot }
    }
  }

  footing
}

fn without_overlaps(part: [Instruction]) -> List<Instruction> {
  var kept = List<Instruction>(), busy_until = 0
  for each in part.sorted_by(each => each.start) {
    if each.start < busy_until { continue }
    busy_until = each.end()
    kept.push(each)
  }

  kept
}

// Returns the instructions, and how many beats come before each `renumber`.
fn write_out(figure: Figure, team: Team) -> (List<Instruction>, List<Int>) {
  var all = write_changes(figure, team), renumbers = List<Int>()
  for sequel in figure.sequels {
    beats = last_end(all)
    match sequel {
      :renumber => renumbers.push(beats)
      :renumber_first => renumbers.push(0)
      :move_on => {
        all += everyone.map(number => Instruction {
          number,
          start: beats,
          words: "single, to place {next_places[number - 1]}",
          footfalls: ["step", "hop"],
          lead: team.lead,
        })

        renumbers.push(beats + 2)
      }
      :again => all += delayed(write_changes(figure, team), beats)
      :twice => {
        all += delayed(all, beats)
        renumbers += renumbers.map(beat => beat + beats)
      }
      :mirrored => all = all.map(mirrored)
    }
  }

  (all, renumbers)
}

fn delayed(all: [Instruction], beats: Int) -> List<Instruction> {
  all.map(each => Instruction { ..each, start: each.start + beats })
}

fn write_changes(figure: Figure, team: Team) -> List<Instruction> {
  var all = for_everyone(figure.first, team, 0)
  for change in figure.changes {
    beats = last_end(all)
    match change {
      :then(line) => all += for_everyone(line, team, beats)
      :beside(role, line) => all += only(for_everyone(line, team, 0), role.members)
      :only(role) => all = only(all, role.members)
      :others_stand => for number in everyone {
        if not all.any(each => each.number == number) { all.push(stand(number, beats)) }
      }
      :twice => all += delayed(all, beats)
      :mirrored => all = all.map(mirrored)
      :partners_mirror => all = only(all, "135") + only(all, "135").map(mirrored)
    }
  }

  all
}

fn last_end(all: [Instruction]) -> Int {
  all.map(each => each.end()).max() else panic("a sample's figure leaves someone a part")
}

pub fn length(figure: Figure, team: Team) -> Int { last_end(write_out(figure, team).0) }

fn for_everyone(line: Line, team: Team, start: Int) -> List<Instruction> {
  (words, footfalls) = (team.version_of(line).text(), team.footfalls(line))
  everyone.map(number => Instruction { number, start, words, footfalls, lead: team.lead })
}

fn stand(number: Int, beats: Int) -> Instruction {
  words: Text = if beats == 1 { "stand" } else { "stand x{beats}" }
  Instruction { number, start: 0, words, footfalls: List.filled(beats, "stand"), lead: :left }
}

fn only(all: [Instruction], members: Str) -> List<Instruction> {
  all.filter(each => members.contains("{each.number}"))
}

fn mirrored(each: Instruction) -> Instruction {
  Instruction {
    number: [2, 1, 4, 3, 6, 5][each.number - 1],
    start: each.start,
    words: in_mirror(each.words),
    footfalls: each.footfalls.map(footfall => in_mirror(footfall)),
    lead: other(each.lead),
  }
}

fn in_mirror(words: Str) -> Text {
  var text: Text = words
  pairs = [
    ("left", "right"),
    (" clockwise", " anticlockwise"),
    ("place 1", "place 2"),
    ("place 3", "place 4"),
    ("place 5", "place 6"),
  ]
  for (a, b) in pairs { text = text.replace(a, "*").replace(b, a).replace("*", b) }

  text
}

pub fn other(foot: Hand) -> Hand {
  if foot == :left { :right } else { :left }
}
