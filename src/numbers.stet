// Who holds which number. A dancer is always known by the number that she began with, while a
// figure goes by the numbers that are held as it's danced.
part lemmas/numbers

import ./dancers { Dancer, Number, everyone, home, partner }
import ./floor { Point, pace }

pub type Numbers { holders: [Dancer; 6] }
  // Each number has one holder, and nobody holds two.
  claim every a in 0..6, b in 0..6 { a == b or @holders[a] != @holders[b] }

pub fn Numbers.own() -> Numbers {
  claim every dancer: Dancer { result.held_by(dancer) == dancer }

  Numbers { holders: [1, 2, 3, 4, 5, 6] }
}

pub fn Numbers.holder(self, number: Number) -> Dancer { @holders[number - 1] }

pub fn Numbers.held_by(self, dancer: Dancer) -> Number {
  // Every dancer holds exactly one number.
  claim never panics
  claim every number: Number { (@holder(number) == dancer) == (number == result) }

  index = @holders.find(dancer) else panic("six different holders leave nobody out")
  index + 1
}

// Here and below, `spots` has where each dancer is, in their order.
pub fn Numbers.renumbered(self, spots: [Point]) -> Numbers {
  require spots.size == 6

  claim result.is_renumbering_of(self, spots)

  var holders = @holders
  for index in 0..6 {
    invariant every done in 0..index { is_at(spots[holders[done] - 1], done + 1) }

    holders[index] = dancer_at(index + 1, spots) else return self
  }

  proof places_are_apart(spots)
  Numbers { holders }
}

// Everyone has the number of the place that she's at, unless a place is empty.
pub spec fn Numbers.is_renumbering_of(self, earlier: Numbers, spots: [Point]) -> Bool {
  opaque

  require spots.size == 6

  if has_empty_place(spots) { self == earlier } else { @match_places(spots) }
}

pub spec fn Numbers.match_places(self, spots: [Point]) -> Bool {
  require spots.size == 6

  every place: Number { is_at(spots[@holder(place) - 1], place) }
}

pub fn empty_places(spots: [Point]) -> List<Number> {
  require spots.size == 6

  claim every place: Number { result.has(place) == is_empty_place(place, spots) }
  claim result.is_empty() == not has_empty_place(spots)

  everyone.filter(place => dancer_at(place, spots) is none)
}

fn dancer_at(place: Number, spots: [Point]) -> Dancer? {
  require spots.size == 6

  claim (result is none) == is_empty_place(place, spots)
  claim if result is some(dancer) { is_at(spots[dancer - 1], place) }

  index = try spots.find_where(spot => {
    way = spot.minus(home(place))
    way.x * way.x + way.y * way.y < (pace / 2) * (pace / 2)
  })

  index + 1
}

pub spec fn has_empty_place(spots: [Point]) -> Bool {
  any place: Number { is_empty_place(place, spots) }
}

spec fn is_empty_place(place: Number, spots: [Point]) -> Bool {
  every spot in spots { not is_at(spot, place) }
}

// Whether the spot is less than 50 hundredths of a pace from the place.
spec fn is_at(spot: Point, place: Number) -> Bool {
  opaque

  (x, y) = (spot.x - home(place).x, spot.y - home(place).y)
  x * x + y * y < 50 * 50
}
