// The words that follow a step, as in `double, facing partner, forward 2`. They're read from the
// teacher's file, and written in the same form on a crib sheet.
import ./dancers
import ./floor { Distance, Hand, pace }
import ./moves { Aim, Amount, Hub, Manner, Place, Shift, Travel, Turn }
import ./outline { Mistake }

// One of these comes after each comma.
type Direction = facing(Aim) | travel(Travel) | passing(Hand) | turn(Turn)

const examples = "'facing partner', 'forward 1.5', 'to place 3', 'passing right', 'half turn left' "
  + "or 'whole round partner clockwise'"

pub fn read(clauses: [Str], line: Int) -> Manner {
  var manner = Manner {}
  for clause in clauses {
    direction = read_direction(clause.lower_ascii().words().filter(word => word != "the"))
      else fail Mistake(
        line,
        "expected a direction such as {examples}, but found '{clause.trim()}'",
      )

    manner = with_direction(manner, direction)
      else fail Mistake(line, "'{clause.trim()}' conflicts with an earlier direction on this line")
  }

  if manner.passing is not none and manner.travel is none | some(:round(_, _)) {
    fail Mistake(line, "'passing' needs a straight line to swerve from, such as 'to opposite'")
  }

  manner
}

// Returns none if the manner already has a direction of that kind.
fn with_direction(take manner: Manner, direction: Direction) -> Manner? {
  match direction {
    :facing(aim) if manner.aim is none => manner.aim = aim
    :travel(travel) if manner.travel is none => manner.travel = travel
    :travel(:by(more)) if manner.travel is some(:by(shift)) =>
      manner.travel = :by(try joined(shift, more))
    :passing(hand) if manner.passing is none => manner.passing = hand
    :turn(turn) if manner.turn is none => manner.turn = turn
    else => return none
  }

  manner
}

fn joined(a: Shift, b: Shift) -> Shift? {
  Shift {
    forward: try whichever(a.forward, b.forward),
    right: try whichever(a.right, b.right),
    up: try whichever(a.up, b.up),
    inward: try whichever(a.inward, b.inward),
  }
}

fn whichever(a: Distance, b: Distance) -> Distance? {
  if a == 0 { b } else if b == 0 { a } else { none }
}

fn read_direction(words: [Str]) -> Direction? {
  match words {
    ["facing", "up"] => :facing(:up)
    ["facing", "down"] => :facing(:down)
    ["facing", "in"] => :facing(:inward)
    ["facing", "out"] => :facing(:outward)
    ["facing", ..] => :facing(:toward(try read_place(words[1..])))
    ["to", ..] => :travel(:to(try read_place(words[1..])))
    ["passing", hand] | ["passing", hand, "shoulders"] => :passing(try Hand.from_name(hand))
    [amount, "turn", hand] =>
      :turn(Turn { amount: try read_amount(amount), hand: try Hand.from_name(hand) })
    [amount, "round", hub, way] => {
      hand = try Hand.all.first_where(hand => circling_word(hand) == way)
      :travel(:round(try Hub.from_name(hub), Turn { amount: try read_amount(amount), hand }))
    }
    [way, paces] | [way, paces, "pace" | "paces"] =>
      :travel(:by(try read_shift(way, try read_paces(paces))))
    else => none
  }
}

fn read_place(words: [Str]) -> Place? {
  match words {
    ["home"] => :home
    ["opposite"] => :opposite
    ["partner"] => :partner
    ["centre" | "center"] => :centre
    ["place", number] => :numbered(try dancers.numbered(number))
    else => none
  }
}

fn read_amount(word: Str) -> Amount? { Amount.all.first_where(amount => amount.word == word) }

fn read_shift(way: Str, distance: Distance) -> Shift? {
  match way {
    "forward" => Shift { forward: distance }
    "back" => Shift { forward: -distance }
    "right" => Shift { right: distance }
    "left" => Shift { right: -distance }
    "up" => Shift { up: distance }
    "down" => Shift { up: -distance }
    "in" => Shift { inward: distance }
    "out" => Shift { inward: -distance }
    else => none
  }
}

// Reads a number with no sign and at most two decimal places.
fn read_paces(text: Str) -> Distance? {
  (whole, after_point) = text.cut('.')
  fraction = after_point else "0"
  if not 1 <= fraction.size <= 2 { return none }
  Distance.of(try "{whole}{fraction.pad_end(2, '0')}".parse_digits(10))
}

pub fn write(manner: Manner) -> List<Text> {
  var clauses = List<Text>()
  if manner.aim is some(aim) { clauses.push("facing {write_aim(aim)}") }
  if manner.travel is some(travel) { clauses.append(write_travel(travel)) }
  if manner.passing is some(hand) { clauses.push("passing {hand.name}") }
  if manner.turn is some(turn) { clauses.push("{turn.amount.word} turn {turn.hand.name}") }
  clauses
}

fn write_aim(aim: Aim) -> Text {
  match aim {
    :up => "up"
    :down => "down"
    :inward => "in"
    :outward => "out"
    :toward(place) => write_place(place)
  }
}

fn write_travel(travel: Travel) -> List<Text> {
  match travel {
    :by(shift) => write_shift(shift)
    :to(place) => ["to {write_place(place)}"]
    :round(hub, turn) => ["{turn.amount.word} round {hub.name} {circling_word(turn.hand)}"]
  }
}

fn write_place(place: Place) -> Text {
  match place {
    :home => "home"
    :opposite => "opposite"
    :partner => "partner"
    :centre => "centre"
    :numbered(number) => "place {number}"
  }
}

fn write_shift(shift: Shift) -> List<Text> {
  write_distance(shift.forward, "forward", "back")
    + write_distance(shift.right, "right", "left")
    + write_distance(shift.up, "up", "down")
    + write_distance(shift.inward, "in", "out")
}

// Returns one clause, or none for no distance.
pub fn write_distance(distance: Int, positive: Str, negative: Str) -> List<Text> {
  if distance == 0 { return [] }
  ["{if distance > 0 { positive } else { negative }} {write_paces(distance.abs())}"]
}

pub fn write_paces(distance: Size) -> Text {
  "{distance / pace}.{(distance % pace).zero_pad(2)}".without_trailing_zeros()
}

table circling_word(hand: Hand) -> Str {
  :right => "clockwise"
  :left  => "anticlockwise"
}
