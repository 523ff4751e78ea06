import vectors { vec3 }

test "a drain hides what's behind it, but not what's beside it or in front" {
  drain = wall.drain(vec3(30.0, 0.0, 3.25)).solid
  points = [vec3(30.0, 9.0, 0.0), vec3(33.0, 9.0, 0.0), vec3(30.0, 9.0, 4.0)]
  expect points.map(point => is_behind(drain, point, shape.z_axis)) == [true, false, false]
}

test "a line is broken where its points are left out" {
  line = List.filled_by(7, i => vec3(F64(i), 0.0, 0.0))
  expect runs(line, point => point.x != 2.0).map(run => run.size) == [2, 4]
}
