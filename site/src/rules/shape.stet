// The line down the middle of a bent pipe, in three dimensions and in inches.
import vectors { vec3 }
import extra/space
import ./bender { shoe_radius }
import ./inches
import ./pipe { Pipe, Portion }

pub type Point = vectors.Vec3<F64>

// A place and a way of facing. Along a pipe, a pose's x axis points toward the far end.
pub type Pose = space.Pose<F64>

pub const x_axis: Point = vec3(1.0, 0.0, 0.0)
pub const y_axis: Point = vec3(0.0, 1.0, 0.0)
pub const z_axis: Point = vec3(0.0, 0.0, 1.0)

pub fn moved(to: Point) -> Pose { Pose { turn: space.Quat.identity(), at: to } }

pub fn turned(axis: Point, degrees: F64) -> Pose {
  turn = space.Quat.from_axis_angle(axis, degrees.to_radians()) else panic("an axis has a length")
  Pose { turn, at: Point.zero() }
}

pub fn heading(pose: Pose) -> Point { pose.turn.rotate(x_axis) }

// A portion, with how far along the pipe it begins and its pose there.
type Leg { portion: Portion, from: F64, start: Pose }

// The red end is at the origin, and the pipe sets off along the x axis.
pub type Shape { legs: List<Leg>, pub readonly length: F64, pub readonly far_end: Pose }

pub fn Shape.new(pipe: Pipe) -> Shape {
  var legs = List<Leg>(), ticks = 0, pose = Pose.identity()
  for portion in pipe.portions() {
    legs.push(Leg { portion, from: inches.from_ticks(ticks), start: pose })
    pose = pose.times(follow(portion, inches.from_ticks(portion.ticks)))
    ticks += portion.ticks
  }

  Shape { legs, length: inches.from_ticks(ticks), far_end: pose }
}

// Where going this far along a portion leads, from its own start.
fn follow(portion: Portion, distance: F64) -> Pose {
  bend = portion.bend else return moved(x_axis * distance)

  // A bender always bends upward, so rolling the pipe one way moves its curve round the other.
  roll = F64(bend.roll).to_radians()
  inward = y_axis * roll.cos() - z_axis * roll.sin()
  angle = distance / shoe_radius
  at = (x_axis * angle.sin() + inward * (1.0 - angle.cos())) * shoe_radius
  Pose { ..turned(x_axis.cross(inward), angle.to_degrees()), at }
}

pub fn Shape.pose_at(self, distance: F64) -> Pose {
  leg = @legs[@legs.find_last_where(leg => leg.from <= distance) else 0]
  leg.start.times(follow(leg.portion, distance - leg.from))
}

pub fn Shape.point_at(self, distance: F64) -> Point { @pose_at(distance).at }

// Points that are close enough together to draw a smooth pipe through.
pub fn stations(from: F64, to: F64) -> List<F64> {
  steps = ((to - from) * 2.0).ceil().to_int_clamped(low: 1)
  List.filled_by(steps + 1, i => from + (to - from) * F64(i) / F64(steps))
}
