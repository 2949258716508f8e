import ./helpers { danced }

fn faults_by_beat(figure: Str) -> List<List<Fault>> {
  passage = danced(["A: {figure}"])[0]
  List.filled_by(4, beat => faults_at(passage, beat))
}

test "a figure that fits has no faults" {
  figure = each("double", "double, to partner, facing in, passing right")
  expect faults_by_beat(figure).all(faults => faults.is_empty())
}

test "an overrun is found on the phrase's last beat" {
  expect faults_by_beat("stand x5") == [[], [], [], [:overrun]]
}

test "partners who cross in a straight line meet in the middle" {
  meetings: List<Fault> = [:one_spot(1, 2), :one_spot(3, 4), :one_spot(5, 6)]
  expect faults_by_beat("double, to partner") == [[], meetings, meetings, []]
}
