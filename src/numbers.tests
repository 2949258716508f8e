fn held(numbers: Numbers) -> List<Number> { everyone.map(dancer => numbers.held_by(dancer)) }

const moved_on: List<Number> = [2, 4, 1, 6, 3, 5]

test "each dancer takes the number of her place, whatever she held before" {
  numbers = Numbers.own().renumbered(moved_on.map(home))
  expect held(numbers) == moved_on and numbers.holder(1) == 3
  expect numbers.renumbered(moved_on.map(home)) == numbers
  expect numbers.renumbered(everyone.map(home)) == Numbers.own()
}

test "a dancer is at a place if she's less than half a pace from it" {
  (x, y, is_there) = each((0, 49, true), (0, 50, false), (-35, 35, true), (30, -40, false))
  var spots = everyone.map(home)
  spots[4] = spots[4].plus(Point { x, y })
  expect empty_places(spots) == if is_there { [] } else { [5] }
}

test "if two are at one place, another is empty, and nobody's number changes" {
  numbers = Numbers.own().renumbered(moved_on.map(home))
  crowded: List<Number> = [6, 2, 2, 4, 5, 1]
  expect empty_places(crowded.map(home)) == [3]
  expect numbers.renumbered(crowded.map(home)) == numbers
}
