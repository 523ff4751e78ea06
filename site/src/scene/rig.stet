// Where a pipe lies while it's in the bender, at any point of a pull. The shoe turns about a fixed
// pivot, the part of the pipe behind it stays level, and the red end is to the left.
import vectors { vec3 }
import ../rules/bender { End, Lineup, Pull, Roll, shoe_radius }
import ../rules/inches { Sixteenths }
import ../rules/shape { Point, Pose, Shape }
import ./camera { Camera, Spot }

pub const pivot: Point = vec3(0.0, shoe_radius, 0.0)

pub data Rig { mark: Sixteenths, lineup: Lineup, roll: Roll, degrees: F64 }

// The bender is mirrored when its hook faces the far end.
pub fn Rig.mirror(self) -> F64 {
  if @lineup.hook == :red { 1.0 } else { -1.0 }
}

// The stretch that's wrapped round the shoe follows the shoe, and the rest keeps its own shape.
pub fn Rig.point_at(self, bent: Shape, distance: F64) -> Point {
  at_arrow = F64(@mark) / 16.0 - inches.from_ticks(@lineup.symbol.offset) * @mirror()
  at_floor = at_arrow + @degrees.to_radians() * shoe_radius * @mirror()
  wrapped = distance.clamp(min(at_arrow, at_floor), max(at_arrow, at_floor))
  on_shoe =
    round_the_shoe((wrapped - at_floor) / shoe_radius).times(shape.turned(shape.x_axis, F64(@roll)))
  on_shoe.times(bent.pose_at(wrapped).inverse()).transform_point(bent.point_at(distance))
}

fn round_the_shoe(radians: F64) -> Pose {
  shape.moved(pivot)
    .times(shape.turned(shape.z_axis, radians.to_degrees()))
    .times(shape.moved(-pivot))
}

// As on a real bender, the handle stands straight up at 30 degrees.
pub const upright = 30.0

// The point that's this far along the handle when it has been pulled to this angle.
pub fn Rig.on_handle(self, reach: F64, degrees: F64) -> Point {
  lean = (degrees - upright).to_radians()
  pivot + vec3(lean.sin() * @mirror(), lean.cos(), 0.0) * reach
}

// The pull that points the handle at this spot of the picture.
pub fn Rig.pull_toward(self, camera: Camera, spot: Spot) -> Pull {
  (across, up) = (camera.slope(shape.x_axis), camera.slope(shape.y_axis))
  offset = spot - camera.project(pivot)
  (x, y) = (offset.cross(up) / across.cross(up), across.cross(offset) / across.cross(up))
  ((x * @mirror()).atan2(y).to_degrees() + upright).round().to_int_clamped(0, bender.max_pull)
}
