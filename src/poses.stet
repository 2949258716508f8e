// Where a move takes a dancer, and which way it leaves them facing.
part lemmas/poses

import ./dancers { Dancer, Number, home, opposite, partner }
import ./floor { Bearing, Facing, Hand, Point, centre, pace }
import ./moves { Aim, Hub, Manner, Place, Shift, Travel }

pub data Pose {
  at: Point,     // the place that's checked and printed, in hundredths of a pace
  exact: Point,  // the same in grains, which the next move starts from
  bearing: Bearing,
  free: Hand?,  // none when the weight is on both feet
} where at.is_on_floor() and at == exact.rounded()

// Whether this is the other pose as it looks in a mirror: its place, facing and free foot.
pub spec fn Pose.reflects(self, other: Pose) -> Bool {
  @at.x == -other.at.x
    and @at.y == other.at.y
    and @exact.x == -other.exact.x
    and @exact.y == other.exact.y
    and @bearing.nearest.x == -other.bearing.nearest.x
    and @bearing.nearest.y == other.bearing.nearest.y
    and @bearing.veer == -other.bearing.veer
    and (@free, other.free) is (none, none)
      | (some(:left), some(:right))
      | (some(:right), some(:left))
}

pub fn opening(dancer: Dancer) -> Pose {
  Pose {
    at: home(dancer),
    exact: home(dancer).in_grains(),
    bearing: Bearing { nearest: :up },
    free: none,
  }
}

// How things stand for one dancer as a move begins. Places here, and those worked out from them,
// are in grains. Whether she's on a spot or on the centre line is decided by rounded places, where
// a stray grain can't tip it.
pub data Outset { number: Number, exact: Point, bearing: Bearing, partner_exact: Point }

// How much of a move has been danced.
pub data Progress { done: Int, beats: Int }
  where 0 <= done <= beats and 0 < beats <= moves.max_beats

// Whether this much of a move leaves the dancer with the pose's place and facing.
pub spec fn Outset.reaches(self, pose: Pose, manner: Manner, progress: Progress) -> Bool {
  opaque

  @place_after(manner, progress) returns _
    and pose.exact == @place_after(manner, progress)
    and @bearing_after(manner, progress) returns _
    and pose.bearing == @bearing_after(manner, progress)
}

pub fn Outset.bearing_after(self, manner: Manner, progress: Progress) -> Bearing {
  @faced(manner.aim).turned(eighths_turned(manner) * progress.done / progress.beats)
}

// Someone who goes round a circle turns with it, as well as by any turn of their own.
fn eighths_turned(manner: Manner) -> Int {
  var eighths = 0
  if manner.turn is some(turn) { eighths += turn.hand.signed(turn.amount.eighths) }
  if manner.travel is some(:round(_, turn)) { eighths += turn.hand.signed(turn.amount.eighths) }
  eighths
}

pub fn Outset.place_after(self, manner: Manner, progress: Progress) -> Point {
  travel = manner.travel else return @exact
  @travelled(travel, manner.passing, @faced(manner.aim), progress)
}

fn Outset.travelled(
  self,
  travel: Travel,
  passing: Hand?,
  bearing: Bearing,
  progress: Progress,
) -> Point {
  match travel {
    :by(shift) => @exact.plus(along(@way_of(shift, bearing), passing, bearing.nearest, progress))
    :to(place) =>
      @exact.plus(along(@locate(place).minus(@exact), passing, bearing.nearest, progress))
    :round(hub, turn) => {
      pivot = @pivot(hub)
      swing = turn.amount.eighths * progress.done
      pivot.plus(@exact.minus(pivot).swung(turn.hand, swing, progress.beats))
    }
  }
}

fn Outset.pivot(self, hub: Hub) -> Point {
  match hub {
    :set => centre
    :partner => @exact.plus(@partner_exact).scaled(1, 2)
  }
}

fn along(way: Point, passing: Hand?, facing: Facing, progress: Progress) -> Point {
  straight = way.scaled(progress.done, progress.beats)
  shoulder = passing else return straight
  heading = way.rounded().nearest_facing() else return straight
  straight.plus(swerve_side(heading, facing, shoulder).ahead(swerve_width(progress)))
}

// To pass right shoulders is to keep to one's own left, which for a dancer who is going backward is
// to the right of the line of travel.
fn swerve_side(heading: Facing, facing: Facing, shoulder: Hand) -> Facing {
  is_backward = (Int(heading) - Int(facing)).floor_mod(8) is 3..=5
  heading.turned(shoulder.signed(if is_backward { 2 } else { -2 }))
}

// A swerve is an arc that's a third of a pace wide at its middle. If it were much wider, crossing
// corners would hit the middles.
fn swerve_width(progress: Progress) -> Int {
  claim 0 <= result <= pace / 3

  4 * pace * progress.done * (progress.beats - progress.done)
    / (3 * progress.beats * progress.beats)
}

fn Outset.way_of(self, shift: Shift, bearing: Bearing) -> Point {
  bearing.way(shift.forward, shift.right)
    .plus(@inward().ahead(shift.inward))
    .plus(Facing.up.ahead(shift.up))
}

// A dancer who is told to face the spot that they're on keeps the facing that they had.
fn Outset.faced(self, aim: Aim?) -> Bearing {
  match aim else return @bearing {
    :up => Bearing { nearest: :up }
    :down => Bearing { nearest: :down }
    :inward => Bearing { nearest: @inward() }
    :outward => Bearing { nearest: @inward().turned(4) }
    :toward(place) if @locate(place).rounded() == @exact.rounded() => @bearing
    :toward(place) =>
      @locate(place).minus(@exact).exact_bearing() else panic("she isn't on that spot")
  }
}

fn Outset.inward(self) -> Facing { inward(@number, @exact.rounded()) }

// Returns the way toward the set's centre line. On that line, it's the way that's in from home.
pub fn inward(number: Number, at: Point) -> Facing {
  x = if at.x == 0 { home(number).x } else { at.x }
  if x < 0 { :right } else { :left }
}

fn Outset.locate(self, place: Place) -> Point {
  match place {
    :home => home(@number).in_grains()
    :opposite => home(opposite(@number)).in_grains()
    :numbered(number) => home(number).in_grains()
    :partner => @partner_exact
    :centre => centre
  }
}
