import ./floor { Bearing, Point }
import ./moves { Manner, Move, Shift }

fn walk(number: Number, start: Size, beats: Size, manner: Manner) -> Cue {
  footfalls = List.filled(beats, Footfall.step)
  move = Move { step: :defined("walk"), count: 1, footfalls, lead: :left, manner }
  Cue { number, start, move, line: 7, figure: :defined("walk") }
}

fn up(distance: floor.Distance) -> Manner { Manner { travel: :by(Shift { up: distance }) } }

fn track(dancer: Dancer, beats: Size, cues: [Cue]) -> List<Pose> {
  perform(cues, Map(), beats, everyone.map(poses.opening), Numbers.own())
    .map(frame => frame.action(dancer).after)
}

test "a dancer stands until their cue, and again after it" {
  poses_of_3 = track(3, 4, [walk(3, 1, 2, up(100))])
  expect poses_of_3.map(pose => pose.at.y) == [0, 50, 100, 100]
  expect poses_of_3.map(pose => pose.free) == [none, :right, :left, none]
}

test "a move is cut off where the music ends" {
  expect track(3, 2, [walk(3, 0, 4, up(100)), walk(3, 4, 4, up(100))]).map(pose => pose.at.y)
    == [25, 50]
}

test "of two moves that overlap, the one that begins first is danced whole" {
  cues = [walk(3, 1, 2, up(-500)), walk(3, 0, 2, up(100)), walk(3, 0, 1, up(900))]
  expect track(3, 3, cues).map(pose => pose.at.y) == [50, 100, 100]
}

test "a dancer heads for where their partner was as the move began" {
  cues = [
    walk(3, 0, 4, up(400)),
    walk(4, 2, 2, Manner { aim: :toward(:partner), travel: :to(:partner) }),
  ]
  at = Point { x: -100, y: 200 }
  bearing = Bearing { nearest: :up_left }
  expect track(4, 4, cues)[3] == Pose { at, exact: at.in_grains(), bearing, free: :left }
}

expect track(1, 1, [walk(1, 0, 1, up(floor.reach))]) fails OffTheFloor { dancer: 1, line: 7 }
