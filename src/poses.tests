import ./moves { Turn }

fn at_home(dancer: Dancer) -> Outset {
  Outset { dancer, at: home(dancer), facing: :up, partner_at: home(partner(dancer)) }
}

// Returns the place and facing after each of four beats.
fn track(outset: Outset, manner: Manner) -> Text {
  [1, 2, 3, 4]
    .map(done => {
      progress = Progress { done, beats: 4 }
      at = outset.place_after(manner, progress)
      "{at.x},{at.y}{outset.facing_after(manner, progress).arrow}"
    })
    .join(" ")
}

test "a dancer faces first, and then travels and turns evenly" {
  manner = Manner {
    facing: :toward(:partner),
    travel: :by(Shift { forward: 200, right: -40 }),
    turn: Turn { amount: :half, hand: :left },
  }

  expect track(at_home(3), manner) == "-50,10↗ 0,20↑ 50,30↖ 100,40←"
  expect track(at_home(4), manner) == "50,-10↙ 0,-20↓ -50,-30↘ -100,-40→"
}

test "in and out go by the side of the set that a dancer is on now" {
  manner = Manner { facing: :outward, travel: :by(Shift { inward: 40, up: 4 }) }
  expect track(at_home(3), manner) == "-90,1← -80,2← -70,3← -60,4←"
  expect track(Outset { ..at_home(3), at: home(4) }, manner) == "90,1→ 80,2→ 70,3→ 60,4→"
  expect track(Outset { ..at_home(3), at: centre }, manner) == "10,1← 20,2← 30,3← 40,4←"
}

test "passing right keeps to the dancer's own left, forward or backward" {
  forward = Manner { facing: :inward, travel: :to(:partner), passing: :right }
  expect track(at_home(3), forward) == "-50,25→ 0,33→ 50,25→ 100,0→"
  expect track(at_home(3), Manner { ..forward, facing: :outward })
    == "-50,-25← 0,-33← 50,-25← 100,0←"
}

test "passing right keeps to the dancer's own left on a diagonal too" {
  shift = Shift { forward: each(200, -200), right: each(200, -200) }
  (manner, halfway) = (Manner { travel: :by(shift) }, Progress { done: 1, beats: 2 })
  expect at_home(3).place_after(Manner { ..manner, passing: :right }, halfway).x
    == at_home(3).place_after(manner, halfway).x - 23
}

test "a circle carries the facing round with it" {
  gip = Manner { travel: :round(:partner, Turn { amount: :whole, hand: :right }) }
  expect track(at_home(1), gip) == "0,300→ 100,200↓ 0,100← -100,200↑"
  rounds = Manner { travel: :round(:set, Turn { amount: :half, hand: :left }) }
  expect track(at_home(1), rounds) == "-212,70↖ -200,-100← -70,-212↙ 100,-200↓"
}

test "facing one's own spot changes nothing" {
  expect track(at_home(4), Manner { facing: :toward(:home) }) == "100,0↑ 100,0↑ 100,0↑ 100,0↑"
}

test "a move to a place ends exactly there" (dancer: Dancer, x: i16, y: i16, passing: Hand?) {
  outset = Outset { ..at_home(dancer), at: Point { x, y } }
  manner = Manner { travel: :to(:opposite), passing }
  expect outset.place_after(manner, Progress { done: 7, beats: 7 }) == home(7 - dancer)
}

// The rest is a plain model of where a move goes, with no rounding. Angles are in eighths of a
// turn, clockwise from the music.
data Precise { x: F64, y: F64 }

fn precise(point: Point) -> Precise { Precise { x: F64(point.x), y: F64(point.y) } }

fn Precise.moved(self, angle: F64, distance: F64) -> Precise {
  radians = (angle * 45.0).to_radians()
  Precise { x: @x + distance * radians.sin(), y: @y + distance * radians.cos() }
}

fn Precise.angle_to(self, other: Precise) -> F64 {
  (other.x - @x).atan2(other.y - @y).to_degrees() / 45.0
}

fn Precise.distance_to(self, other: Precise) -> F64 { (other.x - @x).hypot(other.y - @y) }

fn model_place(outset: Outset, place: Place) -> Precise {
  precise(match place {
    :home => home(outset.dancer)
    :opposite => centre.minus(home(outset.dancer))
    :numbered(dancer) => home(dancer)
    :partner => outset.partner_at
    :centre => centre
  })
}

fn model_inward(outset: Outset) -> F64 {
  if outset.at.x < 0 or (outset.at.x == 0 and outset.dancer % 2 == 1) { 2.0 } else { -2.0 }
}

fn model_facing(outset: Outset, aim: Aim?) -> F64 {
  match aim {
    some(:up) => 0.0
    some(:down) => 4.0
    some(:inward) => model_inward(outset)
    some(:outward) => -model_inward(outset)
    some(:toward(place)) if model_place(outset, place) != precise(outset.at) =>
      precise(outset.at).angle_to(model_place(outset, place)).round()
    else => F64(Int(outset.facing))
  }
}

fn model_turn(turn: Turn) -> Int {
  (Int(turn.amount) + 1) * if turn.hand == :right { 1 } else { -1 }
}

fn model_travel(outset: Outset, manner: Manner, share: F64) -> Precise {
  (start, facing) = (precise(outset.at), model_facing(outset, manner.facing))
  match manner.travel else return start {
    :by(shift) => start
      .moved(facing, F64(shift.forward) * share)
      .moved(facing + 2.0, F64(shift.right) * share)
      .moved(0.0, F64(shift.up) * share)
      .moved(model_inward(outset), F64(shift.inward) * share)
    :to(place) => {
      end = model_place(outset, place)
      start.moved(start.angle_to(end), start.distance_to(end) * share)
    }
    :round(hub, turn) => {
      other = precise(outset.partner_at)
      halfway = Precise { x: (start.x + other.x) / 2.0, y: (start.y + other.y) / 2.0 }
      pivot = if hub == :set { precise(centre) } else { halfway }
      pivot.moved(pivot.angle_to(start) + F64(model_turn(turn)) * share, pivot.distance_to(start))
    }
  }
}

data Spot { x: i16, y: i16 }
data Start { dancer: Dancer, at: Spot, facing: Facing, partner_at: Spot }

fn Start.outset(self) -> Outset {
  Outset {
    dancer: @dancer,
    at: Point { x: @at.x, y: @at.y },
    facing: @facing,
    partner_at: Point { x: @partner_at.x, y: @partner_at.y },
  }
}

test "any move goes where plain geometry says" (
  start: Start,
  manner: Manner,
  before: u8,
  after: u8,
) {
  outset = start.outset()
  progress = Progress { done: Int(before) + 1, beats: Int(before) + 1 + after }
  share = F64(progress.done) / F64(progress.beats)

  // Places are cut to hundredths of a pace, and a diagonal pace is 0.71 each way, or 0.41% too
  // long.
  paced = if manner.travel is some(:by(shift)) {
    shift.forward.abs() + shift.right.abs()
  } else {
    0
  }

  direct = precise(outset.place_after(Manner { ..manner, passing: none }, progress))
  expect direct.distance_to(model_travel(outset, manner, share)) < 4.5 + 0.0041 * F64(paced)
  expect direct.distance_to(precise(outset.place_after(manner, progress))) <= 100.0 / 3.0

  var eighths = manner.turn.map(model_turn) else 0
  if manner.travel is some(:round(_, turn)) { eighths += model_turn(turn) }
  faced = model_facing(outset, manner.facing).to_int() else panic("a facing is a small number")
  expect Int(outset.facing_after(manner, progress))
    == (faced + eighths * progress.done / progress.beats).floor_mod(8)
}
