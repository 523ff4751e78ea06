// A slow, plain model of the shape and the fitting, written from README.md. It has its own figures,
// and reads only the fields of a pipe and a wall. Keep it from calling the code that it checks.
import vectors { vec3 }
import ./bender { Bend, End }
import ./pipe { Pipe }
import ./shape { Point }

const pipe_radius = 0.706 / 2.0
const take_up = 5.0
const inches_per_degree = 0.0811

fn kept(bend: Bend) -> Int {
  match bend.pull {
    0..=35 => bend.pull - 1
    36..=70 => bend.pull - 2
    else => bend.pull - 3
  }
}

// A stretch that curves, in inches from the end that the pipe is followed from.
data Curve { from: F64, to: F64, roll: F64 }

fn curve_of(pipe: Pipe, bend: Bend, end: End) -> Curve {
  hook_to_mark = match bend.lineup.symbol {
    :arrow => 0.0
    :notch => 22.5 * inches_per_degree
    :star => 90.0 * inches_per_degree - take_up
  }

  used = F64(kept(bend)) * inches_per_degree
  mark = F64(if end == :red { bend.mark } else { pipe.length - bend.mark }) / 16.0
  from = if bend.lineup.hook == end { mark - hook_to_mark } else { mark + hook_to_mark - used }

  // What's clockwise from the red end is counterclockwise from the far one.
  roll = F64(if end == :red { bend.roll } else { -bend.roll }).to_radians()
  Curve { from, to: from + used, roll }
}

// The middle of a pipe at every sixteenth of an inch, and the way that it points at the last.
pub data Line { points: List<Point>, heading: Point }

pub fn Line.tip(self) -> Point { @points[@points.size - 1] }

// Rodrigues' formula.
fn rotated(vector: Point, axis: Point, radians: F64) -> Point {
  along = axis * axis.dot(vector)
  along + (vector - along) * radians.cos() + axis.cross(vector) * radians.sin()
}

// Follows the pipe from one end in short, straight steps, and turns a little at each that's in a
// curve. It sets off from the origin along x, with y as the top of the pipe.
pub fn walk(pipe: Pipe, end: End) -> Line {
  curves = pipe.bends.map(bend => curve_of(pipe, bend, end)).sorted_by(curve => curve.from)
  var at = Point.zero(), ahead: Point = vec3(1.0, 0.0, 0.0), top: Point = vec3(0.0, 1.0, 0.0)
  var points: List<Point> = [at]
  for step in 0..pipe.length {
    at = at + ahead * (1.0 / 32.0)
    for curve in curves {
      curved = min(curve.to, F64(step + 1) / 16.0) - max(curve.from, F64(step) / 16.0)
      if curved <= 0.0 { continue }
      axis = ahead.cross(rotated(top, ahead, -curve.roll))
      radians = (curved / inches_per_degree).to_radians()
      (ahead, top) = (rotated(ahead, axis, radians), rotated(top, axis, radians))
    }

    at = at + ahead * (1.0 / 32.0)
    points.push(at)
  }

  Line { points, heading: ahead }
}
