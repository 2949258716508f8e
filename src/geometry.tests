// A plain model of where a move goes, with no rounding, and the tests that compare poses.stet with
// it. Angles are in eighths of a turn, clockwise from the music.
import ./dancers { Dancer, Number, everyone, home }
import ./floor { Bearing, Point, centre, eighth }
import ./helpers { last_pose }
import ./moves { Aim, Manner, Move, Place, Shift, Turn }
import ./numbers { Numbers }
import ./performance { perform }
import ./poses { Outset, Progress, opening }
import ./score { Cue }

data Precise { x: F64, y: F64 }

fn precise(point: Point) -> Precise { Precise { x: F64(point.x), y: F64(point.y) } }

fn from_grains(exact: Point) -> Precise { Precise { x: F64(exact.x) / 1e6, y: F64(exact.y) / 1e6 } }

fn in_eighths(bearing: Bearing) -> F64 {
  F64(Int(bearing.nearest)) + F64(bearing.veer) / F64(eighth)
}

fn Precise.moved(self, angle: F64, distance: F64) -> Precise {
  radians = (angle * 45.0).to_radians()
  Precise { x: @x + distance * radians.sin(), y: @y + distance * radians.cos() }
}

fn Precise.angle_to(self, other: Precise) -> F64 {
  (other.x - @x).atan2(other.y - @y).to_degrees() / 45.0
}

fn Precise.distance_to(self, other: Precise) -> F64 { (other.x - @x).hypot(other.y - @y) }

// How things look as a move begins. The places are in grains.
data Stance { number: Number, exact: Point, angle: F64, partner_exact: Point }

fn model_place(stance: Stance, place: Place) -> Point {
  match place {
    :home => home(stance.number).in_grains()
    :opposite => centre.minus(home(stance.number)).in_grains()
    :numbered(number) => home(number).in_grains()
    :partner => stance.partner_exact
    :centre => centre
  }
}

fn model_inward(stance: Stance) -> F64 {
  x = stance.exact.rounded().x
  if x < 0 or (x == 0 and stance.number % 2 == 1) { 2.0 } else { -2.0 }
}

fn model_angle(stance: Stance, aim: Aim?) -> F64 {
  match aim {
    some(:up) => 0.0
    some(:down) => 4.0
    some(:inward) => model_inward(stance)
    some(:outward) => -model_inward(stance)
    some(:toward(place)) if model_place(stance, place).rounded() != stance.exact.rounded() =>
      from_grains(stance.exact).angle_to(from_grains(model_place(stance, place)))
    else => stance.angle
  }
}

fn model_turn(turn: Turn) -> Int {
  (Int(turn.amount) + 1) * if turn.hand == :right { 1 } else { -1 }
}

fn model_eighths(manner: Manner) -> Int {
  own = manner.turn.map(model_turn) else 0
  if manner.travel is some(:round(_, turn)) { own + model_turn(turn) } else { own }
}

// The smaller of the two angles between these directions.
fn angle_between(a: F64, b: F64) -> F64 { (a - b - 8.0 * ((a - b) / 8.0).round()).abs() }

// `start` and `other` are the dancer's and the partner's places, as the model has them.
fn model_travel(
  stance: Stance,
  start: Precise,
  other: Precise,
  manner: Manner,
  share: F64,
) -> Precise {
  angle = model_angle(stance, manner.aim)
  match manner.travel else return start {
    :by(shift) => start
      .moved(angle, F64(shift.forward) * share)
      .moved(angle + 2.0, F64(shift.right) * share)
      .moved(0.0, F64(shift.up) * share)
      .moved(model_inward(stance), F64(shift.inward) * share)
    :to(place) => {
      end = if place is :partner { other } else { from_grains(model_place(stance, place)) }
      start.moved(start.angle_to(end), start.distance_to(end) * share)
    }
    :round(hub, turn) => {
      halfway = Precise { x: (start.x + other.x) / 2.0, y: (start.y + other.y) / 2.0 }
      pivot = if hub == :set { precise(centre) } else { halfway }
      pivot.moved(pivot.angle_to(start) + F64(model_turn(turn)) * share, pivot.distance_to(start))
    }
  }
}

data Spot { x: i16, y: i16 }
data Start { number: Number, at: Spot, bearing: Bearing, partner_at: Spot }

fn Spot.in_grains(self) -> Point { Point { x: @x, y: @y }.in_grains() }

test "any move goes where plain geometry says" (
  start: Start,
  manner: Manner,
  before: u8,
  after: u8,
) {
  number = start.number
  (exact, partner_exact) = (start.at.in_grains(), start.partner_at.in_grains())
  outset = Outset { number, exact, bearing: start.bearing, partner_exact }
  stance = Stance { number, exact, angle: in_eighths(start.bearing), partner_exact }
  progress = Progress { done: Int(before) + 1, beats: Int(before) + 1 + after }
  share = F64(progress.done) / F64(progress.beats)

  // Places are cut to grains, and a diagonal is 0.31 parts in a million too long.
  paced = if manner.travel is some(:by(shift)) {
    shift.forward.abs() + shift.right.abs()
  } else {
    0
  }

  direct = from_grains(outset.place_after(Manner { ..manner, passing: none }, progress))
  expected = model_travel(stance, from_grains(exact), from_grains(partner_exact), manner, share)
  expect direct.distance_to(expected) < (4.5 + 0.31 * F64(paced)) / 1e6
  expect direct.distance_to(from_grains(outset.place_after(manner, progress))) <= 100.0 / 3.0

  eighths = model_eighths(manner) * progress.done / progress.beats
  faced = model_angle(stance, manner.aim) + F64(eighths)
  expect angle_between(in_eighths(outset.bearing_after(manner, progress)), faced) < 1e-12
}

// What No. 1 and No. 2 do on each of several beats.
type Duet = List<(Manner, Manner)> where it.size <= 30

// Distances are cut to under ten paces, so that nobody leaves the floor.
fn one_beat(number: Number, start: Size, take manner: Manner) -> Cue {
  if manner.travel is some(:by(shift)) {
    manner.travel = :by(Shift {
      forward: shift.forward % 1000,
      right: shift.right % 1000,
      up: shift.up % 1000,
      inward: shift.inward % 1000,
    })
  }

  move = Move { step: :defined("walk"), count: 1, footfalls: [:step], lead: :left, manner }
  Cue { number, start, move, line: 1, figure: :defined("walk") }
}

test "after any run of moves, a place is plain geometry's to the nearest hundredth" (duet: Duet) {
  var cues = List<Cue>()
  for beat, (first, second) in duet {
    cues += [one_beat(1, beat, first), one_beat(2, beat, second)]
  }

  var places: List<Precise> = [precise(home(1)), precise(home(2))], angles = [0.0, 0.0]
  frames = perform(cues, Map(), duet.size, everyone.map(opening), Numbers.own())
  for beat, frame in frames {
    before = copy places
    for dancer in 1..=2 {
      (own, other) = (frame.action(dancer), frame.action(3 - dancer))
      stance = Stance {
        number: dancer,
        exact: own.before.exact,
        angle: angles[dancer - 1],
        partner_exact: other.before.exact,
      }

      manner = cues[2 * beat + dancer - 1].move.manner
      expected = model_travel(stance, before[dancer - 1], before[2 - dancer], manner, 1.0)
      found = precise(own.after.at)
      expect (found.x - expected.x).abs() < 0.51 and (found.y - expected.y).abs() < 0.51
      places[dancer - 1] = expected
      angles[dancer - 1] = model_angle(stance, manner.aim) + F64(model_eighths(manner))
    }
  }
}

// A way to go, in hundredths of a pace.
type Stride = Int where -2000 <= it <= 2000

fn paces(distance: Int, positive: Str, negative: Str) -> Text {
  "{if distance < 0 { negative } else { positive }} {(F64(distance.abs()) / 100.0).to_fixed(2)}"
}

test "whoever faces a place and goes as far as it is ends on it, and can back away again" (
  dancer: Dancer,
  stroll: (Stride, Stride),
  place: Dancer?,
  is_in_one_line: Bool,
) {
  // The diagonal leaves her between the hundredths of a pace.
  away = "A: double, {paces(stroll.0, "forward", "back")}, {paces(stroll.1, "up", "down")}"
  var lines: List<Str> = ["A: stand, eighth turn left", away]

  start = last_pose(lines, dancer)
  target = place.map(home) else centre
  far = from_grains(start.exact).distance_to(precise(target))
  distance = (far / 100.0).to_fixed(2)
  facing = "facing {place.map(number => "place {number}") else "centre"}"
  approach: List<Text> = if is_in_one_line {
    ["A: double, {facing}, forward {distance}"]
  } else {
    ["A: stand, {facing}", "A: double, whole turn right", "A: double, forward {distance}"]
  }

  for line in approach { lines.push(line) }
  if start.at != target { expect last_pose(lines, dancer).at == target }

  retreat = "A: double, back {distance}"
  lines.push(retreat)
  expect last_pose(lines, dancer).exact == start.exact
}
