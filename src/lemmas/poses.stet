// Proves that a mirrored move looks like the original in a mirror.
part of poses

// On every beat, a mirrored move faces the mirror image of the way that the original does.
pub proof fn bearings_mirror(outset: Outset, manner: Manner, progress: Progress) {
  require outset.is_on_floor()

  claim if outset.bearing_after(manner, progress) returns bearing
      and outset.mirrored().bearing_after(manner.mirrored(), progress) returns image {
    image == bearing.mirrored()
  }

  eighths = eighths_turned(manner)
  faced_mirrors(outset, manner.aim)
  prove eighths_turned(manner.mirrored()) == -eighths
  share_mirrors(eighths, progress)
  if outset.faced(manner.aim) returns faced {
    turning_mirrors(faced, eighths * progress.done / progress.beats)
  }
}

// On every beat, a mirrored move is at the mirror image of the original's place.
pub proof fn places_mirror(outset: Outset, manner: Manner, progress: Progress) {
  require outset.is_on_floor()

  claim if outset.place_after(manner, progress) returns place
      and outset.mirrored().place_after(manner.mirrored(), progress) returns image {
    image == place.mirrored()
  }

  faced_mirrors(outset, manner.aim)
  if manner.travel is some(travel) and outset.faced(manner.aim) returns faced {
    travel_mirrors(outset, travel, manner.passing, faced, progress)
  }
}

pub spec fn Outset.is_on_floor(self) -> Bool {
  is_within(@exact, floor.reach + 1) and is_within(@partner_exact, floor.reach + 1)
}

spec fn is_within(exact: Point, distance: Int) -> Bool {
  limit = distance * floor.grains
  -limit <= exact.x <= limit and -limit <= exact.y <= limit
}

pub fn Outset.mirrored(self) -> Outset {
  Outset {
    number: partner(@number),
    exact: @exact.mirrored(),
    bearing: @bearing.mirrored(),
    partner_exact: @partner_exact.mirrored(),
  }
}

proof fn share_mirrors(eighths: Int, progress: Progress) {
  require -16 <= eighths <= 16

  claim -eighths * progress.done / progress.beats == -(eighths * progress.done / progress.beats)
  claim -16 <= eighths * progress.done / progress.beats <= 16
}

proof fn turning_mirrors(bearing: Bearing, eighths: Int) {
  require -16 <= eighths <= 16

  claim bearing.mirrored().turned(-eighths) == bearing.turned(eighths).mirrored()
}

proof fn faced_mirrors(outset: Outset, aim: Aim?) {
  require outset.is_on_floor()

  claim if outset.faced(aim) returns bearing
      and outset.mirrored().faced(aim.map(each => each.mirrored())) returns image {
    image == bearing.mirrored()
  }

  if aim is some(:toward(place)) {
    way = outset.locate(place).minus(outset.exact)
    prove outset.mirrored().locate(place.mirrored()).minus(outset.mirrored().exact)
      == way.mirrored()
    exact_bearing_mirrors(way)
  }
}

proof fn exact_bearing_mirrors(way: Point) {
  require is_within(way, 3 * floor.reach)

  claim if way.exact_bearing() returns bearing and way.mirrored().exact_bearing() returns image {
    image == bearing.map(each => each.mirrored())
  }

  prove way.mirrored().nearest_facing() == way.nearest_facing().map(each => each.mirrored())
}

proof fn travel_mirrors(
  outset: Outset,
  travel: Travel,
  passing: Hand?,
  bearing: Bearing,
  progress: Progress,
) {
  require outset.is_on_floor()

  claim if outset.travelled(travel, passing, bearing, progress) returns place
      and outset.mirrored().travelled(
        travel.mirrored(),
        passing.map(hand => hand.other()),
        bearing.mirrored(),
        progress,
      ) returns image {
    image == place.mirrored()
  }

  match travel {
    :by(shift) => {
      way_mirrors(outset, shift, bearing)
      if outset.way_of(shift, bearing) returns way {
        along_mirrors(way, passing, bearing.nearest, progress)
      }
    }
    :to(place) =>
      along_mirrors(outset.locate(place).minus(outset.exact), passing, bearing.nearest, progress)
    :round(hub, _) => prove outset.mirrored().pivot(hub) == outset.pivot(hub).mirrored()
  }
}

proof fn way_mirrors(outset: Outset, shift: Shift, bearing: Bearing) {
  require outset.is_on_floor()

  claim if outset.way_of(shift, bearing) returns way
      and outset.mirrored()
        .way_of(Shift { ..shift, right: -shift.right }, bearing.mirrored()) returns image {
    image == way.mirrored()
  }

  veering_mirrors(bearing, shift.forward, shift.right)
}

proof fn veering_mirrors(bearing: Bearing, forward: floor.Distance, right: floor.Distance) {
  claim if bearing.way(forward, right) returns way
      and bearing.mirrored().way(forward, -right) returns image {
    image == way.mirrored()
  }
}

proof fn along_mirrors(way: Point, passing: Hand?, facing: Facing, progress: Progress) {
  claim if along(way, passing, facing, progress) returns gone
      and way.mirrored() returns reflected
      and along(
        reflected,
        passing.map(hand => hand.other()),
        facing.mirrored(),
        progress,
      ) returns image {
    image == gone.mirrored()
  }

  scaling_mirrors(way, progress)
  if passing is some(shoulder)
      and way.rounded().nearest_facing() returns found
      and found is some(heading) {
    side_mirrors(heading, facing, shoulder)
  }
}

proof fn scaling_mirrors(way: Point, progress: Progress) {
  claim if way.scaled(progress.done, progress.beats) returns gone
      and way.mirrored().scaled(progress.done, progress.beats) returns image {
    image == gone.mirrored()
  }
}

proof fn side_mirrors(heading: Facing, facing: Facing, shoulder: Hand) {
  claim swerve_side(heading.mirrored(), facing.mirrored(), shoulder.other())
    == swerve_side(heading, facing, shoulder).mirrored()
}
