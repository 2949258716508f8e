// The words for a dancer's feet, place and facing, on crib sheets and in the table of beats.
import ./dancers { Number, everyone, home }
import ./directions { write_distance }
import ./floor { Point, centre }
import ./performance { Action }
import ./poses { Pose, inward }

pub fn footwork(action: Action) -> Text {
  standing_foot = if action.after.free == :left { "R" } else { "L" }
  match action.footfall {
    :step | :left | :right => standing_foot
    :caper => "caper-{standing_foot}"
    :hold => "-"
    :stand => "."
    :hop | :jump | :together => action.footfall.name
  }
}

pub fn describe_place(number: Number, at: Point) -> Text {
  if at == home(number) { return "home" }
  if at == centre { return "centre" }
  if everyone.first_where(other => home(other) == at) is some(other) { return "place {other}" }

  way = at.minus(home(number))
  across = way.x * inward(number, home(number)).x.sign()
  parts = write_distance(way.y, "up", "down") + write_distance(across, "in", "out")
  "{parts.join(" and ")} from home"
}

pub fn describe_facing(number: Number, pose: Pose) -> Text {
  facing = pose.bearing.nearest
  var words = List<Text>()
  if facing.y != 0 {
    words.push(if facing.y > 0 { "up" } else { "down" })
  }

  across = facing.x * inward(number, pose.at).x
  if across != 0 {
    words.push(if across > 0 { "in" } else { "out" })
  }

  words.join(" and ")
}
