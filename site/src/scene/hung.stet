// A pipe that's held up to the wall, and which parts of it can be seen.
import ../rules/bender { pipe_radius }
import ../rules/fitting { Seating }
import ../rules/pipe { Pipe }
import ../rules/shape { Point, Shape }
import ../rules/wall { Solid, Wall }
import ./piece { Piece }

pub fn hang(wall: Wall, pipe: Pipe, seating: Seating) -> Piece {
  bent = Shape(pipe)
  place = fitting.placement(wall, bent, seating)
  piece.trace_piece(pipe, distance => place.transform_point(bent.point_at(distance)))
}

// The unbroken stretches of a line whose points pass the test.
pub fn runs(line: [Point], is_kept: fn(Point) -> Bool) -> List<List<Point>> {
  var found = List<List<Point>>(), run = List<Point>()
  for point in line {
    if is_kept(point) { run.push(point) } else { found.push(replace(edit run, [])) }
  }

  found.push(run)
  found.filter(points => points.size > 1)
}

pub fn is_touching(wall: Wall, point: Point) -> Bool {
  wall.obstacles().any(obstacle => obstacle.solid.distance_to(point) < pipe_radius)
}

// Whether the solid is between this point of a pipe and someone who's in the direction `eye`.
pub fn is_behind(solid: Solid, point: Point, eye: Point) -> Bool {
  if solid.distance_to(point) <= 0.0 { return true }
  if (point - solid.nearest_in_block(point)).dot(eye) >= 0.0 { return false }

  // Hopping between the solid and the line of sight closes in on where they're nearest.
  var sighted = point
  for _ in 0..12 {
    sighted = point + eye * (solid.nearest_in_block(sighted) - point).dot(eye)
  }

  solid.distance_to(sighted) < pipe_radius
}

// The stretches of one pipe that don't lie along another.
pub fn departures(one: Piece, other: Piece) -> List<List<Point>> {
  runs(one.line, point => other.line.all(near => (near - point).length() > pipe_radius))
}
