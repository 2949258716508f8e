// The six dancers, their home places and the roles that name them.
//
//      music
//     1     2
//     3     4
//     5     6
import ./floor { Point, pace }

pub type Dancer = Int where 1 <= it <= 6

pub const everyone: List<Dancer> = [1, 2, 3, 4, 5, 6]
pub const odds: List<Dancer> = [1, 3, 5]

pub fn partner(dancer: Dancer) -> Dancer {
  // Partners are each other's mirror image.
  claim home(result) == home(dancer).mirrored()

  if dancer % 2 == 1 { dancer + 1 } else { dancer - 1 }
}

// Returns the dancer whose place is straight through the centre of the set.
pub fn opposite(dancer: Dancer) -> Dancer { 7 - dancer }

// Neighbouring places are two paces apart, both across the set and along it.
pub fn home(dancer: Dancer) -> Point {
  row = (dancer - 1) / 2
  Point { x: if dancer % 2 == 1 { -pace } else { pace }, y: (1 - row) * 2 * pace }
}

pub fn role(name: Str) -> List<Dancer>? {
  match name {
    "all" | "everyone" | "partners" => everyone
    "odds" => odds
    "evens" => [2, 4, 6]
    "tops" | "top partners" => [1, 2]
    "middles" | "middle partners" | "third corners" => [3, 4]
    "bottoms" | "bottom partners" => [5, 6]
    "ends" => [1, 2, 5, 6]
    "first corners" => [1, 6]
    "second corners" => [2, 5]
    else => [try numbered(name)]
  }
}

pub fn numbered(text: Str) -> Dancer? { Dancer.of(try text.parse_digits(10)) }

expect home(1) == Point { x: -100, y: 200 } and home(4) == Point { x: 100, y: 0 }
expect role("first corners") == [1, opposite(1)] and role("4") == [4]
expect role("7") is none and role("fool") is none
