// Proves that a mirrored move looks like the original in a mirror.
part of poses

// On every beat, a mirrored move faces the mirror image of the way that the original does.
pub proof fn facings_mirror(outset: Outset, manner: Manner, progress: Progress) {
  require outset.is_on_floor()

  claim if outset.facing_after(manner, progress) returns facing
      and outset.mirrored().facing_after(manner.mirrored(), progress) returns image {
    image == facing.mirrored()
  }

  eighths = eighths_turned(manner)
  faced_mirrors(outset, manner.facing)
  prove eighths_turned(manner.mirrored()) == -eighths
  share_mirrors(eighths, progress)
  if outset.faced(manner.facing) returns faced {
    turning_mirrors(faced, eighths * progress.done / progress.beats)
  }
}

// On every beat, a mirrored move is at the mirror image of the original's place.
pub proof fn places_mirror(outset: Outset, manner: Manner, progress: Progress) {
  require outset.is_on_floor()

  claim if outset.place_after(manner, progress) returns place
      and outset.mirrored().place_after(manner.mirrored(), progress) returns image {
    image == place.mirrored()
  }

  faced_mirrors(outset, manner.facing)
  if manner.travel is some(travel) and outset.faced(manner.facing) returns faced {
    travel_mirrors(outset, travel, manner.passing, faced, progress)
  }
}

pub spec fn Outset.is_on_floor(self) -> Bool {
  is_within(@at, floor.reach + 1) and is_within(@partner_at, floor.reach + 1)
}

spec fn is_within(exact: Point, distance: Int) -> Bool {
  limit = distance * floor.grains
  -limit <= exact.x <= limit and -limit <= exact.y <= limit
}

pub fn Outset.mirrored(self) -> Outset {
  Outset {
    number: partner(@number),
    at: @at.mirrored(),
    facing: @facing.mirrored(),
    partner_at: @partner_at.mirrored(),
  }
}

proof fn share_mirrors(eighths: Int, progress: Progress) {
  require -16 <= eighths <= 16

  claim -eighths * progress.done / progress.beats == -(eighths * progress.done / progress.beats)
  claim -16 <= eighths * progress.done / progress.beats <= 16
}

proof fn turning_mirrors(facing: Bearing, eighths: Int) {
  require -16 <= eighths <= 16

  claim facing.mirrored().turned(-eighths) == facing.turned(eighths).mirrored()
}

proof fn faced_mirrors(outset: Outset, aim: Aim?) {
  require outset.is_on_floor()

  claim if outset.faced(aim) returns facing
      and outset.mirrored().faced(aim.map(each => each.mirrored())) returns image {
    image == facing.mirrored()
  }

  if aim is some(:toward(place)) {
    way = outset.locate(place).minus(outset.at)
    prove outset.mirrored().locate(place.mirrored()).minus(outset.mirrored().at) == way.mirrored()
    bearing_mirrors(way)
  }
}

proof fn bearing_mirrors(way: Point) {
  require is_within(way, 3 * floor.reach)

  claim if way.bearing() returns bearing and way.mirrored().bearing() returns image {
    image == bearing.map(each => each.mirrored())
  }

  prove way.mirrored().heading() == way.heading().map(each => each.mirrored())
}

proof fn travel_mirrors(
  outset: Outset,
  travel: Travel,
  passing: Hand?,
  facing: Bearing,
  progress: Progress,
) {
  require outset.is_on_floor()

  claim if outset.travelled(travel, passing, facing, progress) returns place
      and outset.mirrored().travelled(
        travel.mirrored(),
        passing.map(hand => hand.other()),
        facing.mirrored(),
        progress,
      ) returns image {
    image == place.mirrored()
  }

  match travel {
    :by(shift) => {
      way_mirrors(outset, shift, facing)
      if outset.way_of(shift, facing) returns way {
        along_mirrors(way, passing, facing.nearest, progress)
      }
    }
    :to(place) =>
      along_mirrors(outset.locate(place).minus(outset.at), passing, facing.nearest, progress)
    :round(hub, _) => prove outset.mirrored().pivot(hub) == outset.pivot(hub).mirrored()
  }
}

proof fn way_mirrors(outset: Outset, shift: Shift, facing: Bearing) {
  require outset.is_on_floor()

  claim if outset.way_of(shift, facing) returns way
      and outset.mirrored()
        .way_of(Shift { ..shift, right: -shift.right }, facing.mirrored()) returns image {
    image == way.mirrored()
  }

  veering_mirrors(facing, shift.forward, shift.right)
}

proof fn veering_mirrors(facing: Bearing, forward: floor.Distance, right: floor.Distance) {
  claim if facing.way(forward, right) returns way
      and facing.mirrored().way(forward, -right) returns image {
    image == way.mirrored()
  }
}

proof fn along_mirrors(way: Point, passing: Hand?, facing: Facing, progress: Progress) {
  claim if along(way, passing, facing, progress) returns gone
      and way.mirrored() returns reflected
      and along(
        reflected,
        passing.map(hand => hand.other()),
        facing.mirrored(),
        progress,
      ) returns image {
    image == gone.mirrored()
  }

  scaling_mirrors(way, progress)
  if passing is some(shoulder)
      and way.rounded().heading() returns found
      and found is some(heading) {
    side_mirrors(heading, facing, shoulder)
  }
}

proof fn scaling_mirrors(way: Point, progress: Progress) {
  claim if way.scaled(progress.done, progress.beats) returns gone
      and way.mirrored().scaled(progress.done, progress.beats) returns image {
    image == gone.mirrored()
  }
}

proof fn side_mirrors(heading: Facing, facing: Facing, shoulder: Hand) {
  claim swerve_side(heading.mirrored(), facing.mirrored(), shoulder.other())
    == swerve_side(heading, facing, shoulder).mirrored()
}
