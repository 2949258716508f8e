// Places and directions on the floor, as seen from above with the music at the top.
import math { pi }

// Distances are whole hundredths of a pace. All rounding treats left and right alike, so a mirror
// image is exact.
pub const pace = 100

// Moves are worked out in grains, of which a hundredth of a pace has this many. They're so fine
// that rounding can't build up from move to move, and carry a dancer away from their place.
pub const grains = 1_000_000

// How far the floor reaches from the set. It has an edge only so that no sum can overflow.
pub const reach = 10_000 * pace

pub type Distance = Int where -reach <= it <= reach

pub type Hand = left | right

pub table Hand.other(self) -> Hand {
  :left  => :right
  :right => :left
}

// Turning to the right is clockwise, which counts as positive.
pub fn Hand.signed(self, amount: Int) -> Int {
  if self is :right { amount } else { -amount }
}

// A place measured from the centre of the set, or the way from one place to another. x grows toward
// the evens' side, and y toward the music.
pub data Point { x: Int, y: Int }

pub const centre = Point { x: 0, y: 0 }

pub fn Point.plus(self, other: Point) -> Point { Point { x: @x + other.x, y: @y + other.y } }

pub fn Point.minus(self, other: Point) -> Point {
  claim result.x + other.x == @x and result.y + other.y == @y

  Point { x: @x - other.x, y: @y - other.y }
}

pub fn Point.mirrored(self) -> Point { Point { x: -@x, y: @y } }

pub fn Point.is_on_floor(self) -> Bool { -reach <= @x <= reach and -reach <= @y <= reach }

pub fn Point.in_grains(self) -> Point { Point { x: @x * grains, y: @y * grains } }

// From grains to the nearest hundredths of a pace.
pub fn Point.rounded(self) -> Point { Point { x: nearest(@x, grains), y: nearest(@y, grains) } }

// Rounds halves away from zero, which treats mirrored dancers alike.
pub fn nearest(distance: Int, unit: Int) -> Int { (distance + distance.sign() * unit / 2) / unit }

pub fn Point.scaled(self, part: Int, whole: Int) -> Point {
  require whole > 0

  Point { x: @x * part / whole, y: @y * part / whole }
}

const sine_scale = 100_000_000_000_000

// Returns the sine of `part / whole` eighths of a turn, times `sine_scale`.
fn sine(part: Int, whole: Int) -> Int {
  angle = pi / 4.0 * F64(part) / F64(whole)
  (angle.sin() * F64(sine_scale)).round().to_int() else panic("a sine is between -1 and 1")
}

// Swings the point about the centre, by `part / whole` eighths of a turn.
pub fn Point.swung(self, hand: Hand, part: Int, whole: Int) -> Point {
  require whole > 0

  sin = i128(hand.signed(sine(part, whole)))
  cos = i128(sine(part + 2 * whole, whole))
  Point { x: Int((@x * cos + @y * sin) / sine_scale), y: Int((@y * cos - @x * sin) / sine_scale) }
}

// The eight ways to face, clockwise from the music. x and y are a hundredth of a pace in that
// direction, in grains.
pub table Facing | x: Int     | y: Int     | arrow: Char {
  up             | 0          | 1_000_000  | '↑'
  up_right       | 707_107    | 707_107    | '↗'
  right          | 1_000_000  | 0          | '→'
  down_right     | 707_107    | -707_107   | '↘'
  down           | 0          | -1_000_000 | '↓'
  down_left      | -707_107   | -707_107   | '↙'
  left           | -1_000_000 | 0          | '←'
  up_left        | -707_107   | 707_107    | '↖'
}

pub fn Facing.turned(self, eighths: Int) -> Facing {
  Facing.all[(Int(self) + eighths).floor_mod(8)]
}

pub fn Facing.mirrored(self) -> Facing {
  claim result.x == -@x and result.y == @y

  Facing.up.turned(-Int(self))
}

// The distance is in hundredths of a pace, and the result in grains.
pub fn Facing.ahead(self, distance: Int) -> Point { Point { x: @x * distance, y: @y * distance } }

// Returns the nearest of the eight facings to this direction, or none if it has no length.
pub fn Point.nearest_facing(self) -> Facing? {
  if self == centre { return none }

  // The tangent of a sixteenth of a turn is √2 - 1, and squaring compares with that exactly.
  (x, y) = (i128(@x), i128(@y))
  both = x.abs() + y.abs()
  if both * both < 2 * y * y {
    return if @y > 0 { :up } else { :down }
  }

  if both * both < 2 * x * x {
    return if @x > 0 { :right } else { :left }
  }

  if @y > 0 {
    return if @x > 0 { :up_right } else { :up_left }
  }

  if @x > 0 { :down_right } else { :down_left }
}

// An eighth of a turn, in parts so fine that one of them is under a grain at the floor's reach.
pub const eighth = 1_000_000_000_000

pub type Veer = Int where -eighth / 2 <= it <= eighth / 2

// The way that a dancer really faces: the nearest of the eight facings, which is the one that's
// shown, and how far clockwise of that she is. Turns are by eighths, so they leave the veer alone.
pub data Bearing { nearest: Facing, veer: Veer = 0 }

pub fn Bearing.turned(self, eighths: Int) -> Bearing {
  Bearing { ..self, nearest: @nearest.turned(eighths) }
}

pub fn Bearing.mirrored(self) -> Bearing { Bearing { nearest: @nearest.mirrored(), veer: -@veer } }

// The distances are in hundredths of a pace, and the result in grains.
pub fn Bearing.way(self, forward: Int, right: Int) -> Point {
  unveered = @nearest.ahead(forward).plus(@nearest.turned(2).ahead(right))
  if @veer == 0 { return unveered }
  unveered.swung(if @veer > 0 { :right } else { :left }, @veer.abs(), eighth)
}

// Returns this direction with its veer, or none if it has no length.
pub fn Point.exact_bearing(self) -> Bearing? {
  nearest = try @nearest_facing()
  forward = @x * nearest.x + @y * nearest.y
  right = @x * nearest.y - @y * nearest.x
  Bearing { nearest, veer: right.sign() * angle_of(forward, right.abs()) }
}

// Returns the angle of a way that goes this far forward and to one side, in parts of an `eighth`.
fn angle_of(forward: Int, aside: Int) -> Veer {
  eighths = F64(aside).atan2(F64(forward)) / (pi / 4.0)
  (eighths * F64(eighth)).round().to_int(0, eighth / 2)
    else panic("the nearest facing is within half an eighth")
}
