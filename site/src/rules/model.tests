// A slow, plain model of the shape and the fitting, written from README.md. It has its own figures,
// and reads only the fields of a pipe and a wall. Keep it from calling the code that it checks.
import vectors { vec3 }
import ./bender { Bend, End }
import ./fitting { Seating }
import ./pipe { Pipe }
import ./shape { Point }
import ./wall { Facing, Side, Solid, Wall }

const pipe_radius = 0.706 / 2.0
const take_up = 5.0
const inches_per_degree = 0.0811

fn kept(bend: Bend) -> Int {
  match bend.pull {
    0..=35 => bend.pull - 1
    36..=70 => bend.pull - 2
    else => bend.pull - 3
  }
}

// A stretch that curves, in inches from the end that the pipe is followed from.
data Curve { from: F64, to: F64, roll: F64 }

fn curve_of(pipe: Pipe, bend: Bend, end: End) -> Curve {
  hook_to_mark = match bend.lineup.symbol {
    :arrow => 0.0
    :notch => 22.5 * inches_per_degree
    :star => 90.0 * inches_per_degree - take_up
  }

  used = F64(kept(bend)) * inches_per_degree
  mark = F64(if end == :red { bend.mark } else { pipe.length - bend.mark }) / 16.0
  from = if bend.lineup.hook == end { mark - hook_to_mark } else { mark + hook_to_mark - used }

  // What's clockwise from the red end is counterclockwise from the far one.
  roll = F64(if end == :red { bend.roll } else { -bend.roll }).to_radians()
  Curve { from, to: from + used, roll }
}

// The middle of a pipe at every sixteenth of an inch, and the way that it points at the last.
pub data Line { points: List<Point>, heading: Point }

pub fn Line.tip(self) -> Point { @points[@points.size - 1] }

// Rodrigues' formula.
fn rotated(vector: Point, axis: Point, radians: F64) -> Point {
  along = axis * axis.dot(vector)
  along + (vector - along) * radians.cos() + axis.cross(vector) * radians.sin()
}

// Follows the pipe from one end in short, straight steps, and turns a little at each that's in a
// curve. It sets off from the origin along x, with y as the top of the pipe.
pub fn walk(pipe: Pipe, end: End) -> Line {
  curves = pipe.bends.map(bend => curve_of(pipe, bend, end)).sorted_by(curve => curve.from)
  var at = Point.zero(), ahead: Point = vec3(1.0, 0.0, 0.0), top: Point = vec3(0.0, 1.0, 0.0)
  var points: List<Point> = [at]
  for step in 0..pipe.length {
    at = at + ahead * (1.0 / 32.0)
    for curve in curves {
      curved = min(curve.to, F64(step + 1) / 16.0) - max(curve.from, F64(step) / 16.0)
      if curved <= 0.0 { continue }
      axis = ahead.cross(rotated(top, ahead, -curve.roll))
      radians = (curved / inches_per_degree).to_radians()
      (ahead, top) = (rotated(ahead, axis, radians), rotated(top, axis, radians))
    }

    at = at + ahead * (1.0 / 32.0)
    points.push(at)
  }

  Line { points, heading: ahead }
}

fn way_out(facing: Facing) -> Point {
  match facing {
    :right => vec3(1.0, 0.0, 0.0)
    :up => vec3(0.0, 1.0, 0.0)
    :left => vec3(-1.0, 0.0, 0.0)
    :down => vec3(0.0, -1.0, 0.0)
  }
}

// Where a line's origin and axes are on the wall.
pub type Frame { origin: Point, ahead: Point, top: Point }

pub fn seat(wall: Wall, seating: Seating) -> Frame {
  box = if seating.side == :left { wall.left } else { wall.right }
  ahead = way_out(box.facing)
  unspun = vec3(-ahead.y, ahead.x, 0.0)
  top = rotated(unspun, ahead, (F64(seating.spin) / 4.0).to_radians())
  Frame { origin: box.knockout, ahead, top }
}

fn Frame.turn(self, vector: Point) -> Point {
  @ahead * vector.x + @top * vector.y + @ahead.cross(@top) * vector.z
}

pub fn Frame.place(self, point: Point) -> Point { @origin + @turn(point) }

// How far the line's tip is from the other knockout, and how many degrees it's out of square.
pub fn miss(wall: Wall, line: Line, seating: Seating) -> (Point, F64) {
  frame = seat(wall, seating)
  box = if seating.side == :left { wall.right } else { wall.left }
  squareness = -frame.turn(line.heading).dot(way_out(box.facing))
  (frame.place(line.tip()) - box.knockout, squareness.clamp(-1.0, 1.0).acos().to_degrees())
}

fn outside(at: F64, low: F64, high: F64) -> F64 { max(0.0, max(low - at, at - high)) }

// The air between a solid and a pipe whose middle is at this point. It's negative if they overlap.
pub fn air_round(solid: Solid, point: Point) -> F64 {
  across = outside(point.x, solid.low.x, solid.high.x)
  up = outside(point.y, solid.low.y, solid.high.y)
  out = outside(point.z, solid.low.z, solid.high.z)
  (across * across + up * up + out * out).sqrt() - solid.rounding - pipe_radius
}

// The model and the fitting may differ over a pipe that's within a hair of a limit. So each verdict
// takes some slack, by which every limit is eased. It's in inches, or in degrees for the skew.
pub const strict = -0.003
pub const lenient = 0.003

pub fn reaches(wall: Wall, line: Line, seating: Seating, slack: F64) -> Bool {
  (gap, skew) = miss(wall, line, seating)
  gap.length() <= 0.5 + slack and skew <= 5.0 + slack
}

pub fn is_clear(wall: Wall, line: Line, seating: Seating, slack: F64) -> Bool {
  frame = seat(wall, seating)
  line.points.all(point => {
    placed = frame.place(point)
    min(placed.y, placed.z) - pipe_radius >= -slack
      and wall.fixtures.all(fixture => air_round(fixture.solid, placed) >= -slack)
  })
}

// How far a pipe gets, when it's held in the best way that there is.
pub type Outcome = misses | hits | over_allowance | passes

pub fn judge(wall: Wall, pipe: Pipe, slack: F64) -> Outcome {
  var outcome = Outcome.misses
  for end in End.all {
    line = walk(pipe, end)
    for side in Side.all {
      for spin in 0..1440 {
        seating = Seating { end, side, spin }
        if not reaches(wall, line, seating, slack) { continue }
        outcome = :hits
        if is_clear(wall, line, seating, slack) {
          return if pipe.bends.sum(kept) <= wall.allowance { :passes } else { :over_allowance }
        }
      }
    }
  }

  outcome
}
