import random
import ./bender { Bend, pipe_radius }
import ./helpers { any_pipe }
import ./model

fn shape_of(bends: [Bend]) -> Shape { Shape(Pipe.with_bends(bends) else panic("can't be bent")) }

fn is_at(point: Point, x: F64, y: F64, z: F64) -> Bool { (point - vec3(x, y, z)).length() < 0.01 }

expect is_at(shape_of([]).far_end.at, 120.0, 0.0, 0.0)

test "a mark at 7 inches makes a 12-inch stub, as the bender's stamp says" {
  end = shape_of([Bend { mark: 7 * 16, pull: 93 }]).far_end
  expect is_at(end.at, 12.0 - pipe_radius, 110.35, 0.0)
  expect is_at(heading(end), 0.0, 1.0, 0.0)
}

test "two 30s that are 12 inches apart rise 6 inches, and shrink the run" {
  end = shape_of([Bend { mark: 160, pull: 31 }, Bend { mark: 352, roll: 180, pull: 31 }]).far_end
  expect is_at(end.at, 118.5, 6.03, 0.0)
  expect is_at(heading(end), 1.0, 0.0, 0.0)
}

test "a quarter roll sends the next bend out of the plane" {
  kick = shape_of([Bend { mark: 160, pull: 93 }, Bend { mark: 480, roll: 90, pull: 31 }])
  expect is_at(heading(kick.far_end), 0.0, 0.866, -0.5)
}

test "a string laid along any shape is as long as the pipe" (seed: u64) {
  var rng = random.new(seed)
  pipe = any_pipe(edit rng)
  shape = Shape(pipe)
  var measured = 0.0
  for i in 0..pipe.length {
    measured += (shape.point_at(F64(i + 1) / 16.0) - shape.point_at(F64(i) / 16.0)).length()
  }

  cut_length = F64(pipe.length) / 16.0
  expect measured.is_near(cut_length, 0.001)
  expect shape.length == cut_length
  expect (shape.far_end.at - shape.point_at(cut_length)).length() < 0.000001
}

test "any shape lies where the model walks" (seed: u64) {
  var rng = random.new(seed)
  pipe = any_pipe(edit rng)
  (shape, walked) = (Shape(pipe), model.walk(pipe, :red))
  for i, point in walked.points {
    expect (shape.point_at(F64(i) / 16.0) - point).length() < 0.002
  }

  expect (heading(shape.far_end) - walked.heading).length() < 0.000001
}
