test "a pace in any direction heads that way" {
  facing = each(Facing.all)
  expect facing.ahead(pace).nearest_facing() == facing
  expect facing.ahead(-pace).nearest_facing() == facing.turned(4)
}

expect centre.nearest_facing() is none
expect Point { x: 200, y: -400 }.nearest_facing() == :down_right
expect Point { x: 100, y: -400 }.nearest_facing() == :down

// These are just either side of the line between two facings.
expect Point { x: 99, y: 239 }.nearest_facing() == :up_right
expect Point { x: 70, y: 169 }.nearest_facing() == :up

expect Facing.up.turned(-2) == :left
expect Facing.up_right.mirrored() == :up_left

test "quarter turns about the centre are exact" (x: i16, y: i16) {
  point = Point { x, y }
  expect point.swung(:right, 2, 1) == Point { x: y, y: -point.x }
  expect point.swung(:left, 6, 3) == Point { x: -point.y, y: x }
  expect point.swung(:left, 56, 7) == point
}

expect centre.exact_bearing() is none

test "a bearing has no veer in the eight directions, however far" {
  (facing, distance) = (each(Facing.all), each(1, 2 * reach))
  expect facing.ahead(distance).exact_bearing() == Bearing { nearest: facing }
}

// The ratios of Pell's numbers come ever closer to the line between two facings.
test "a bearing can be as near as it likes to halfway between two facings" {
  var way = Point { x: 1, y: 2 }
  while way.y <= 2 * reach * grains {
    bearing = way.exact_bearing() else panic("the way has a length")
    expect bearing.nearest == if bearing.veer > 0 { :up } else { :up_right }
    expect way.mirrored().exact_bearing() == bearing.mirrored()
    way = Point { x: way.y, y: 2 * way.y + way.x }
  }
}
