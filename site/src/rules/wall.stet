// What's on a wall. Everything is in inches: x runs to the right, y up from the floor, and z out
// from the wall.
import vectors { vec3 }
import ./shape { Point, Pose }

// A block, grown on every side by `rounding`. A round pipe is a block with no thickness.
pub data Solid { low: Point, high: Point, rounding: F64 = 0.0 }

pub fn Solid.nearest_in_block(self, point: Point) -> Point { point.max(@low).min(@high) }

// This is zero or less for a point that's inside.
pub fn Solid.distance_to(self, point: Point) -> F64 {
  (point - @nearest_in_block(point)).length() - @rounding
}

pub type Kind = wall | floor | panel | heater | window | drain | duct | column

pub data Obstacle { kind: Kind, solid: Solid }

pub fn block(kind: Kind, across: (F64, F64), up: (F64, F64), depth: F64) -> Obstacle {
  Obstacle {
    kind,
    solid: Solid { low: vec3(across.0, up.0, 0.0), high: vec3(across.1, up.1, depth) },
  }
}

// The part of the wall that's drawn.
pub const width = 72.0
pub const height = 40.0

// This is further than any stick can reach.
pub const endless = 1000.0

// A drain that runs up through the ceiling. Its back is a quarter inch off the wall, and `face` is
// on its front.
pub fn drain(face: Point) -> Obstacle {
  radius = (face.z - 0.25) / 2.0
  (x, z) = (face.x, face.z - radius)
  solid = Solid { low: vec3(x, 0.0, z), high: vec3(x, endless, z), rounding: radius }
  Obstacle { kind: :drain, solid }
}

const far_corner: Point = vec3(-endless, -endless, -endless)

// A pipe can't go through the wall or the floor on any job.
pub const room: List<Obstacle> = [
  Obstacle { kind: :wall, solid: Solid { low: far_corner, high: vec3(endless, endless, 0.0) } },
  Obstacle { kind: :floor, solid: Solid { low: far_corner, high: vec3(endless, 0.0, endless) } },
]

pub table Facing | degrees: F64 {
  right          | 0.0
  up             | 90.0
  left           | 180.0
  down           | 270.0
}

// An electrical box. Its knockout is the hole that the pipe goes to.
pub data WallBox { name: Text, knockout: Point, facing: Facing }

// The pose of a pipe as it leaves this box.
pub fn WallBox.exit(self) -> Pose {
  Pose { ..shape.turned(shape.z_axis, @facing.degrees), at: @knockout }
}

// A box is four inches square, and its knockout is in the middle of one side.
pub fn WallBox.center(self) -> Point { @knockout - shape.heading(@exit()) * 2.0 }

pub type Side = left | right

pub data Wall {
  left: WallBox,
  right: WallBox,
  fixtures: List<Obstacle>,
  // The most degrees that all the bends of the run may add up to.
  allowance: Int,
}

pub fn Wall.obstacles(self) -> List<Obstacle> { @fixtures + room }

// The box on this side, and then the other.
pub fn Wall.boxes_from(self, side: Side) -> (WallBox, WallBox) {
  match side {
    :left => (@left, @right)
    :right => (@right, @left)
  }
}
