import ./moves { Turn }
import ./numbers { Numbers }
import ./performance { perform }
import ./score { Cue }

fn at_home(dancer: Dancer) -> Outset {
  Stance { dancer, at: home(dancer), facing: :up, partner_at: home(partner(dancer)) }.outset()
}

// Returns the place and facing after each of four beats.
fn track(outset: Outset, manner: Manner) -> Text {
  [1, 2, 3, 4]
    .map(done => {
      progress = Progress { done, beats: 4 }
      at = outset.place_after(manner, progress).rounded()
      "{at.x},{at.y}{outset.facing_after(manner, progress).arrow}"
    })
    .join(" ")
}

test "a dancer faces first, and then travels and turns evenly" {
  manner = Manner {
    facing: :toward(:partner),
    travel: :by(Shift { forward: 200, right: -40 }),
    turn: Turn { amount: :half, hand: :left },
  }

  expect track(at_home(3), manner) == "-50,10↗ 0,20↑ 50,30↖ 100,40←"
  expect track(at_home(4), manner) == "50,-10↙ 0,-20↓ -50,-30↘ -100,-40→"
}

test "in and out go by the side of the set that a dancer is on now" {
  manner = Manner { facing: :outward, travel: :by(Shift { inward: 40, up: 4 }) }
  expect track(at_home(3), manner) == "-90,1← -80,2← -70,3← -60,4←"
  expect track(Outset { ..at_home(3), at: home(4).in_grains() }, manner)
    == "90,1→ 80,2→ 70,3→ 60,4→"
  expect track(Outset { ..at_home(3), at: centre }, manner) == "10,1← 20,2← 30,3← 40,4←"
}

test "passing right keeps to the dancer's own left, forward or backward" {
  forward = Manner { facing: :inward, travel: :to(:partner), passing: :right }
  expect track(at_home(3), forward) == "-50,25→ 0,33→ 50,25→ 100,0→"
  expect track(at_home(3), Manner { ..forward, facing: :outward })
    == "-50,-25← 0,-33← 50,-25← 100,0←"
}

test "passing right keeps to the dancer's own left on a diagonal too" {
  shift = Shift { forward: each(200, -200), right: each(200, -200) }
  (manner, halfway) = (Manner { travel: :by(shift) }, Progress { done: 1, beats: 2 })
  expect at_home(3).place_after(Manner { ..manner, passing: :right }, halfway).rounded().x
    == at_home(3).place_after(manner, halfway).rounded().x - 23
}

test "a circle carries the facing round with it" {
  gip = Manner { travel: :round(:partner, Turn { amount: :whole, hand: :right }) }
  expect track(at_home(1), gip) == "0,300→ 100,200↓ 0,100← -100,200↑"
  rounds = Manner { travel: :round(:set, Turn { amount: :half, hand: :left }) }
  expect track(at_home(1), rounds) == "-212,71↖ -200,-100← -71,-212↙ 100,-200↓"
}

test "facing one's own spot changes nothing" {
  expect track(at_home(4), Manner { facing: :toward(:home) }) == "100,0↑ 100,0↑ 100,0↑ 100,0↑"
}

test "a move to a place ends exactly there" (dancer: Dancer, x: i16, y: i16, passing: Hand?) {
  outset = Outset { ..at_home(dancer), at: Point { x, y }.in_grains() }
  manner = Manner { travel: :to(:opposite), passing }
  expect outset.place_after(manner, Progress { done: 7, beats: 7 }).rounded() == home(7 - dancer)
}

// The rest is a plain model of where a move goes, with no rounding. Angles are in eighths of a
// turn, clockwise from the music.
data Precise { x: F64, y: F64 }

fn precise(point: Point) -> Precise { Precise { x: F64(point.x), y: F64(point.y) } }

fn from_grains(exact: Point) -> Precise { Precise { x: F64(exact.x) / 1e6, y: F64(exact.y) / 1e6 } }

fn Precise.moved(self, angle: F64, distance: F64) -> Precise {
  radians = (angle * 45.0).to_radians()
  Precise { x: @x + distance * radians.sin(), y: @y + distance * radians.cos() }
}

fn Precise.angle_to(self, other: Precise) -> F64 {
  (other.x - @x).atan2(other.y - @y).to_degrees() / 45.0
}

fn Precise.distance_to(self, other: Precise) -> F64 { (other.x - @x).hypot(other.y - @y) }

// How things look as a move begins, to a hundredth of a pace.
data Stance { dancer: Dancer, at: Point, facing: Facing, partner_at: Point }

fn model_place(stance: Stance, place: Place) -> Precise {
  precise(match place {
    :home => home(stance.dancer)
    :opposite => centre.minus(home(stance.dancer))
    :numbered(dancer) => home(dancer)
    :partner => stance.partner_at
    :centre => centre
  })
}

fn model_inward(stance: Stance) -> F64 {
  if stance.at.x < 0 or (stance.at.x == 0 and stance.dancer % 2 == 1) { 2.0 } else { -2.0 }
}

fn model_facing(stance: Stance, aim: Aim?) -> F64 {
  match aim {
    some(:up) => 0.0
    some(:down) => 4.0
    some(:inward) => model_inward(stance)
    some(:outward) => -model_inward(stance)
    some(:toward(place)) if model_place(stance, place) != precise(stance.at) =>
      precise(stance.at).angle_to(model_place(stance, place)).round()
    else => F64(Int(stance.facing))
  }
}

fn model_turn(turn: Turn) -> Int {
  (Int(turn.amount) + 1) * if turn.hand == :right { 1 } else { -1 }
}

// `start` and `other` are the dancer's and the partner's places, without the stance's rounding.
fn model_travel(
  stance: Stance,
  start: Precise,
  other: Precise,
  manner: Manner,
  share: F64,
) -> Precise {
  facing = model_facing(stance, manner.facing)
  match manner.travel else return start {
    :by(shift) => start
      .moved(facing, F64(shift.forward) * share)
      .moved(facing + 2.0, F64(shift.right) * share)
      .moved(0.0, F64(shift.up) * share)
      .moved(model_inward(stance), F64(shift.inward) * share)
    :to(place) => {
      end = if place is :partner { other } else { model_place(stance, place) }
      start.moved(start.angle_to(end), start.distance_to(end) * share)
    }
    :round(hub, turn) => {
      halfway = Precise { x: (start.x + other.x) / 2.0, y: (start.y + other.y) / 2.0 }
      pivot = if hub == :set { precise(centre) } else { halfway }
      pivot.moved(pivot.angle_to(start) + F64(model_turn(turn)) * share, pivot.distance_to(start))
    }
  }
}

data Spot { x: i16, y: i16 }
data Start { dancer: Dancer, at: Spot, facing: Facing, partner_at: Spot }

fn Stance.outset(self) -> Outset {
  Outset {
    dancer: @dancer,
    at: @at.in_grains(),
    facing: @facing,
    partner_at: @partner_at.in_grains(),
  }
}

fn Start.stance(self) -> Stance {
  Stance {
    dancer: @dancer,
    at: Point { x: @at.x, y: @at.y },
    facing: @facing,
    partner_at: Point { x: @partner_at.x, y: @partner_at.y },
  }
}

test "any move goes where plain geometry says" (
  start: Start,
  manner: Manner,
  before: u8,
  after: u8,
) {
  stance = start.stance()
  outset = stance.outset()
  progress = Progress { done: Int(before) + 1, beats: Int(before) + 1 + after }
  share = F64(progress.done) / F64(progress.beats)

  // Places are cut to grains, and a diagonal is 0.31 parts in a million too long.
  paced = if manner.travel is some(:by(shift)) {
    shift.forward.abs() + shift.right.abs()
  } else {
    0
  }

  direct = from_grains(outset.place_after(Manner { ..manner, passing: none }, progress))
  expected = model_travel(stance, precise(stance.at), precise(stance.partner_at), manner, share)
  expect direct.distance_to(expected) < (4.5 + 0.31 * F64(paced)) / 1e6
  expect direct.distance_to(from_grains(outset.place_after(manner, progress))) <= 100.0 / 3.0

  var eighths = manner.turn.map(model_turn) else 0
  if manner.travel is some(:round(_, turn)) { eighths += model_turn(turn) }
  faced = model_facing(stance, manner.facing).to_int() else panic("a facing is a small number")
  expect Int(outset.facing_after(manner, progress))
    == (faced + eighths * progress.done / progress.beats).floor_mod(8)
}

// What No. 1 and No. 2 do on each of several beats.
type Duet = List<(Manner, Manner)> where it.size <= 30

// Distances are cut to under ten paces, so that nobody leaves the floor.
fn one_beat(dancer: Dancer, start: Size, take manner: Manner) -> Cue {
  if manner.travel is some(:by(shift)) {
    manner.travel = :by(Shift {
      forward: shift.forward % 1000,
      right: shift.right % 1000,
      up: shift.up % 1000,
      inward: shift.inward % 1000,
    })
  }

  move = moves.Move { step: "walk", count: 1, footfalls: [:step], lead: :left, manner }
  Cue { dancer, start, move, line: 1, figure: "walk" }
}

test "after any run of moves, a place is plain geometry's to the nearest hundredth" (duet: Duet) {
  var cues = List<Cue>()
  for beat, (first, second) in duet {
    cues += [one_beat(1, beat, first), one_beat(2, beat, second)]
  }

  var places: List<Precise> = [precise(home(1)), precise(home(2))]
  frames = perform(cues, Map(), duet.size, dancers.everyone.map(opening), Numbers.own())
  for beat, frame in frames {
    before = copy places
    for dancer in 1..=2 {
      (own, other) = (frame.action(dancer), frame.action(3 - dancer))
      stance = Stance {
        dancer,
        at: own.before.at,
        facing: own.before.facing,
        partner_at: other.before.at,
      }

      manner = cues[2 * beat + dancer - 1].move.manner
      expected = model_travel(stance, before[dancer - 1], before[2 - dancer], manner, 1.0)
      found = precise(own.after.at)
      expect (found.x - expected.x).abs() < 0.51 and (found.y - expected.y).abs() < 0.51
      places[dancer - 1] = expected
    }
  }
}
