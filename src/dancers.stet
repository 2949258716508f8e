// The six dancers, and the numbers that they hold, with their home places and roles.
//
//      music
//     1     2
//     3     4
//     5     6
import ./floor { Point, pace }

// A person, known by the number that she began the dance with.
pub type Dancer = Int where 1 <= it <= 6

// A place in the set, and the part in a figure that goes with it. A dancer holds her own number
// until the set renumbers.
pub type Number = Dancer

// All six dancers, which is also all six numbers.
pub const everyone: List<Dancer> = [1, 2, 3, 4, 5, 6]
pub const odds: List<Number> = [1, 3, 5]

pub fn partner(number: Number) -> Number {
  // Partners are each other's mirror image.
  claim home(result) == home(number).mirrored()

  if number % 2 == 1 { number + 1 } else { number - 1 }
}

// Returns the number whose place is straight through the centre of the set.
pub fn opposite(number: Number) -> Number { 7 - number }

// Neighbouring places are two paces apart, both across the set and along it.
pub fn home(number: Number) -> Point {
  row = (number - 1) / 2
  Point { x: if number % 2 == 1 { -pace } else { pace }, y: (1 - row) * 2 * pace }
}

pub fn role(name: Str) -> List<Number>? {
  match name {
    "all" | "everyone" | "partners" => everyone
    "odds" => odds
    "evens" => [2, 4, 6]
    "tops" | "top partners" => [1, 2]
    "middles" | "middle partners" | "third corners" => [3, 4]
    "bottoms" | "bottom partners" => [5, 6]
    "ends" => [1, 2, 5, 6]
    "first corners" => [1, 6]
    "second corners" => [2, 5]
    else => [try numbered(name)]
  }
}

pub fn numbered(text: Str) -> Number? { Number.of(try text.parse_digits(10)) }

expect home(1) == Point { x: -100, y: 200 } and home(4) == Point { x: 100, y: 0 }
expect role("first corners") == [1, opposite(1)] and role("4") == [4]
expect role("7") is none and role("fool") is none
