import ../rules/helpers { bend, piece }
import ./camera { Orbit }

// This is the same for two shapes if one is the other turned, but not if it's the other mirrored.
fn fingerprint(points: [Point]) -> List<F64> {
  (a, b, c) = (points[1] - points[0], points[2] - points[0], points[3] - points[0])
  [a.length(), b.length(), c.length(), a.dot(b), b.dot(c), a.cross(b).dot(c)]
}

test "the pipe that's shown in the bender is the pipe that comes out" (lineup: Lineup, roll: Roll) {
  (first, second) = (bend("10", 93, roll: 40), bend("40", 47, roll: roll, lineup: lineup))
  rig = Rig { mark: second.mark, lineup, roll, degrees: 45.0 }
  (before, after) = (Shape(piece([first])), Shape(piece([first, second])))
  distances = [0.0, 20.0, 41.0, 80.0]
  shown = fingerprint(distances.map(distance => rig.point_at(before, distance)))
  for i, real in fingerprint(distances.map(distance => after.point_at(distance))) {
    expect shown[i].is_near(real, 0.001)
  }
}

test "pointing at the handle gives its angle, from any view" (lineup: Lineup, pull: Pull) {
  rig = Rig { mark: 0, lineup, roll: 0, degrees: 0.0 }
  view = Camera(Orbit { yaw: each(-55.0, 0.0, 30.0), pitch: each(0.0, 70.0) }, Point.zero(), 19.0)
  expect rig.pull_toward(view, view.project(rig.on_handle(15.0, F64(pull)))) == pull
}
