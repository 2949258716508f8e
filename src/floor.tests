test "a pace in any direction heads that way" {
  facing = each(Facing.all)
  expect facing.ahead(pace).heading() == facing
  expect facing.ahead(-pace).heading() == facing.turned(4)
}

expect centre.heading() is none
expect Point { x: 200, y: -400 }.heading() == :down_right
expect Point { x: 100, y: -400 }.heading() == :down

// These are just either side of the line between two facings.
expect Point { x: 99, y: 239 }.heading() == :up_right
expect Point { x: 70, y: 169 }.heading() == :up

expect Facing.up.turned(-2) == :left
expect Facing.up_right.mirrored() == :up_left

test "quarter turns about the centre are exact" (x: i16, y: i16) {
  point = Point { x, y }
  expect point.swung(:right, 2, 1) == Point { x: y, y: -point.x }
  expect point.swung(:left, 6, 3) == Point { x: -point.y, y: x }
  expect point.swung(:left, 56, 7) == point
}
