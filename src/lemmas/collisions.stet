// Proves that it's enough to look at the moment when two dancers are closest.
part of collisions

// The square of the distance between the dancers, times `whole` squared.
spec fn separation(gap: Int, approach: Int, speed: Int, part: Int, whole: Int) -> Int {
  gap * whole * whole - 2 * approach * part * whole + speed * part * part
}

spec fn is_close_at_closest(gap: Int, approach: Int, speed: Int) -> Bool {
  if approach <= 0 { return gap < spot * spot }
  if approach >= speed { return gap - 2 * approach + speed < spot * spot }
  gap * speed - approach * approach < speed * spot * spot
}

spec fn describes(from: Point, to: Point, gap: Int, approach: Int, speed: Int) -> Bool {
  x = to.x - from.x
  y = to.y - from.y
  gap == from.x * from.x + from.y * from.y
    and approach == -(from.x * x + from.y * y)
    and speed == x * x + y * y
}

proof fn closest_moment_decides(from: Point, to: Point, gap: Int, approach: Int, speed: Int) {
  require describes(from, to, gap, approach, speed)

  claim is_close_at_closest(gap, approach, speed) == ever_share_a_spot(from, to)

  if is_close_at_closest(gap, approach, speed) {
    part = if approach <= 0 { 0 } else if approach >= speed { 1 } else { approach }
    whole = if 0 < approach < speed { speed } else { 1 }
    multiplied_out(from, to, gap, approach, speed, part, whole)

    // The closest moment is the one that the claim says exists.
    prove share_a_spot(from, to, part, whole)
  } else {
    prove every part: Int, whole: Int { not share_a_spot(from, to, part, whole) } by {
      if 0 <= part <= whole { never_closer(gap, approach, speed, part, whole) }
    }
  }
}

proof fn multiplied_out(
  from: Point,
  to: Point,
  gap: Int,
  approach: Int,
  speed: Int,
  part: Int,
  whole: Int,
) {
  require describes(from, to, gap, approach, speed)

  claim share_a_spot(from, to, part, whole)
    == (0 <= part <= whole
      and whole > 0
      and separation(gap, approach, speed, part, whole) < spot * spot * whole * whole)
}

proof fn never_closer(gap: Int, approach: Int, speed: Int, part: Int, whole: Int) {
  require speed >= 0, 0 <= part <= whole, not is_close_at_closest(gap, approach, speed)

  claim separation(gap, approach, speed, part, whole) >= spot * spot * whole * whole

  excess = separation(gap, approach, speed, part, whole) - spot * spot * whole * whole
  if 0 < approach < speed {
    // Completing the square shows that no moment is closer than `approach / speed`.
    miss = speed * part - approach * whole
    at_closest = gap * speed - approach * approach - speed * spot * spot
    prove speed * excess == miss * miss + at_closest * whole * whole
    prove at_closest * whole * whole >= 0
  }
}
