// Proves that a mirrored move looks like the original in a mirror.
part of poses

// On every beat, a mirrored move faces the mirror image of the way that the original does.
pub proof fn facings_mirror(outset: Outset, manner: Manner, progress: Progress) {
  require outset.is_on_floor()

  claim outset.mirrored().facing_after(manner.mirrored(), progress)
    == outset.facing_after(manner, progress).mirrored()

  eighths = eighths_turned(manner)
  faced_mirrors(outset, manner.facing)
  prove eighths_turned(manner.mirrored()) == -eighths
  share_mirrors(eighths, progress)
  turning_mirrors(outset.faced(manner.facing), eighths * progress.done / progress.beats)
}

// On every beat, a mirrored move is at the mirror image of the original's place.
pub proof fn places_mirror(outset: Outset, manner: Manner, progress: Progress) {
  require outset.is_on_floor()

  claim if outset.place_after(manner, progress) returns place
      and outset.mirrored().place_after(manner.mirrored(), progress) returns image {
    image == place.mirrored()
  }

  faced_mirrors(outset, manner.facing)
  if manner.travel is some(travel) {
    travel_mirrors(outset, travel, manner.passing, outset.faced(manner.facing), progress)
  }
}

pub spec fn Outset.is_on_floor(self) -> Bool {
  is_within(@at, floor.reach + 1) and is_within(@partner_at, floor.reach + 1)
}

spec fn is_within(exact: Point, distance: Int) -> Bool {
  limit = distance * floor.grains
  -limit <= exact.x <= limit and -limit <= exact.y <= limit
}

pub fn Outset.mirrored(self) -> Outset {
  Outset {
    dancer: partner(@dancer),
    at: @at.mirrored(),
    facing: @facing.mirrored(),
    partner_at: @partner_at.mirrored(),
  }
}

proof fn share_mirrors(eighths: Int, progress: Progress) {
  require -16 <= eighths <= 16

  claim -eighths * progress.done / progress.beats == -(eighths * progress.done / progress.beats)
  claim -16 <= eighths * progress.done / progress.beats <= 16
}

proof fn turning_mirrors(facing: Bearing, eighths: Int) {
  require -16 <= eighths <= 16

  claim facing.mirrored().turned(-eighths) == facing.turned(eighths).mirrored()
}

spec fn is_short(way: Point) -> Bool { is_within(way, 4 * floor.reach) }

proof fn faced_mirrors(outset: Outset, aim: Aim?) {
  require outset.is_on_floor()

  claim outset.mirrored().faced(aim.map(each => each.mirrored())) == outset.faced(aim).mirrored()
}

proof fn travel_mirrors(
  outset: Outset,
  travel: Travel,
  passing: Hand?,
  facing: Bearing,
  progress: Progress,
) {
  require outset.is_on_floor()

  claim if outset.travelled(travel, passing, facing, progress) returns place
      and outset.mirrored().travelled(
        travel.mirrored(),
        passing.map(hand => hand.other()),
        facing.mirrored(),
        progress,
      ) returns image {
    image == place.mirrored()
  }

  match travel {
    :by(shift) => {
      way_mirrors(outset, shift, facing)
      along_mirrors(outset.way_of(shift, facing), passing, facing.nearest, progress)
    }
    :to(place) =>
      along_mirrors(outset.locate(place).minus(outset.at), passing, facing.nearest, progress)
    :round(hub, _) => prove outset.mirrored().pivot(hub) == outset.pivot(hub).mirrored()
  }
}

proof fn way_mirrors(outset: Outset, shift: Shift, facing: Bearing) {
  require outset.is_on_floor()

  claim is_short(outset.way_of(shift, facing))
  claim outset.mirrored().way_of(Shift { ..shift, right: -shift.right }, facing.mirrored())
    == outset.way_of(shift, facing).mirrored()
}

proof fn along_mirrors(way: Point, passing: Hand?, facing: Facing, progress: Progress) {
  require is_short(way)

  claim along(way.mirrored(), passing.map(hand => hand.other()), facing.mirrored(), progress)
    == along(way, passing, facing, progress).mirrored()

  scaling_mirrors(way, progress)
  if passing is some(shoulder) and way.rounded().heading() is some(heading) {
    side_mirrors(heading, facing, shoulder)
  }
}

proof fn scaling_mirrors(way: Point, progress: Progress) {
  require is_short(way)

  claim way.mirrored().scaled(progress.done, progress.beats)
    == way.scaled(progress.done, progress.beats).mirrored()
}

proof fn side_mirrors(heading: Facing, facing: Facing, shoulder: Hand) {
  claim swerve_side(heading.mirrored(), facing.mirrored(), shoulder.other())
    == swerve_side(heading, facing, shoulder).mirrored()
}
