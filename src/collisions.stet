// Whether two dancers share a spot at any time during a beat.
part lemmas/collisions

import ./floor { Point, pace }

// Dancers who are closer than this are on one spot.
const spot = pace / 2

// `from` and `to` are the way from one dancer to the other as the beat begins and as it ends.
// Between those, each dancer goes in a straight line at an even speed.
pub fn collide(from: Point, to: Point) -> Bool {
  claim result == ever_share_a_spot(from, to)

  way = to.minus(from)
  gap = dot(from, from)
  approach = -dot(from, way)
  speed = dot(way, way)
  proof closest_moment_decides(from, to, gap, approach, speed)

  // The dancers are closest `approach / speed` of the way through the beat.
  if approach <= 0 { return gap < spot * spot }
  if approach >= speed { return gap - 2 * approach + speed < spot * spot }
  i128(gap) * speed - i128(approach) * approach < i128(speed) * spot * spot
}

fn dot(a: Point, b: Point) -> Int { a.x * b.x + a.y * b.y }

pub spec fn ever_share_a_spot(from: Point, to: Point) -> Bool {
  opaque

  any part: Int, whole: Int { share_a_spot(from, to, part, whole) }
}

// Whether the dancers are less than 50 hundredths of a pace apart, `part / whole` of the way
// through the beat.
pub spec fn share_a_spot(from: Point, to: Point, part: Int, whole: Int) -> Bool {
  x = from.x * whole + (to.x - from.x) * part
  y = from.y * whole + (to.y - from.y) * part
  0 <= part <= whole and whole > 0 and x * x + y * y < 50 * 50 * whole * whole
}

// Partners who swap places in one beat pass through each other, though neither end is close.
expect collide(Point { x: 200, y: 0 }, Point { x: -200, y: 0 })
expect collide(Point { x: 200, y: 49 }, Point { x: -200, y: 49 })
expect not collide(Point { x: 200, y: 50 }, Point { x: -200, y: 50 })
expect not collide(Point { x: 200, y: 0 }, Point { x: 30, y: 40 })
expect collide(floor.centre, floor.centre)

test "the farthest corners of the floor don't overflow" {
  far = 2 * floor.reach
  expect collide(Point { x: far, y: far }, Point { x: -far, y: -far })
  expect not collide(Point { x: far, y: far }, Point { x: far, y: -far })
}
