import ./moves { Turn }

fn at_home(number: Number) -> Outset {
  Outset {
    number,
    exact: home(number).in_grains(),
    bearing: Bearing { nearest: :up },
    partner_exact: home(partner(number)).in_grains(),
  }
}

// Returns the place and facing after each of four beats.
fn track(outset: Outset, manner: Manner) -> Text {
  [1, 2, 3, 4]
    .map(done => {
      progress = Progress { done, beats: 4 }
      at = outset.place_after(manner, progress).rounded()
      "{at.x},{at.y}{outset.bearing_after(manner, progress).nearest.arrow}"
    })
    .join(" ")
}

test "a dancer faces first, and then travels and turns evenly" {
  manner = Manner {
    aim: :toward(:partner),
    travel: :by(Shift { forward: 200, right: -40 }),
    turn: Turn { amount: :half, hand: :left },
  }

  expect track(at_home(3), manner) == "-50,10↗ 0,20↑ 50,30↖ 100,40←"
  expect track(at_home(4), manner) == "50,-10↙ 0,-20↓ -50,-30↘ -100,-40→"
}

test "in and out go by the side of the set that a dancer is on now" {
  manner = Manner { aim: :outward, travel: :by(Shift { inward: 40, up: 4 }) }
  expect track(at_home(3), manner) == "-90,1← -80,2← -70,3← -60,4←"
  expect track(Outset { ..at_home(3), exact: home(4).in_grains() }, manner)
    == "90,1→ 80,2→ 70,3→ 60,4→"
  expect track(Outset { ..at_home(3), exact: centre }, manner) == "10,1← 20,2← 30,3← 40,4←"
}

test "passing right keeps to the dancer's own left, forward or backward" {
  forward = Manner { aim: :inward, travel: :to(:partner), passing: :right }
  expect track(at_home(3), forward) == "-50,25→ 0,33→ 50,25→ 100,0→"
  expect track(at_home(3), Manner { ..forward, aim: :outward }) == "-50,-25← 0,-33← 50,-25← 100,0←"
}

test "passing right keeps to the dancer's own left on a diagonal too" {
  shift = Shift { forward: each(200, -200), right: each(200, -200) }
  (manner, halfway) = (Manner { travel: :by(shift) }, Progress { done: 1, beats: 2 })
  expect at_home(3).place_after(Manner { ..manner, passing: :right }, halfway).rounded().x
    == at_home(3).place_after(manner, halfway).rounded().x - 23
}

test "a circle carries the facing round with it" {
  gip = Manner { travel: :round(:partner, Turn { amount: :whole, hand: :right }) }
  expect track(at_home(1), gip) == "0,300→ 100,200↓ 0,100← -100,200↑"
  rounds = Manner { travel: :round(:set, Turn { amount: :half, hand: :left }) }
  expect track(at_home(1), rounds) == "-212,71↖ -200,-100← -71,-212↙ 100,-200↓"
}

test "facing one's own spot changes nothing" {
  expect track(at_home(4), Manner { aim: :toward(:home) }) == "100,0↑ 100,0↑ 100,0↑ 100,0↑"
}

test "a move to a place ends exactly there" (number: Number, x: i16, y: i16, passing: Hand?) {
  outset = Outset { ..at_home(number), exact: Point { x, y }.in_grains() }
  manner = Manner { travel: :to(:opposite), passing }
  expect outset.place_after(manner, Progress { done: 7, beats: 7 }).rounded() == home(7 - number)
}
