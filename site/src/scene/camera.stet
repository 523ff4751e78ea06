// Flattens the scene into a picture. There's no perspective, so lengths that are equal look equal,
// and a pipe is as wide all the way along.
import vectors { vec2, vec3 }
import extra/gestures { Motion }
import ../rules/shape { Point }

pub type Spot = vectors.Vec2<F64>

pub const picture_width = 1000.0
pub const picture_height = 540.0

// Where a person has moved the camera to. The angles are in degrees.
pub data Orbit { yaw: F64, pitch: F64, zoom: F64 = 1.0, pan: Spot = vec2(0.0, 0.0) }

// One pointer walks round the scene, while a pinch or the wheel zooms and slides it.
pub fn Orbit.follow(edit self, motion: Motion, frame_width: F64) {
  units = picture_width / max(frame_width, 1.0)
  if motion.pointer_count == 1 {
    @yaw = (@yaw - motion.dx * units * 0.2).clamp(-55.0, 55.0)
    @pitch = (@pitch + motion.dy * units * 0.2).clamp(0.0, 70.0)
    return
  }

  @pan += vec2(motion.dx, motion.dy) * units
  @zoom_by(motion.scale, around: vec2(motion.x, motion.y) * units - middle)
}

const middle: Spot = vec2(picture_width / 2.0, picture_height / 2.0)

pub fn Orbit.zoom_by(edit self, factor: F64, around: Spot = vec2(0.0, 0.0)) {
  zoom = (@zoom * factor).clamp(0.4, 5.0)
  pan = around + (@pan - around) * (zoom / @zoom)
  @pan = pan.max(middle * -zoom).min(middle * zoom)
  @zoom = zoom
}

// `eye` points from the scene toward the viewer, and `scale` is the picture's units to an inch.
pub data Camera { right: Point, up: Point, eye: Point, scale: F64, center: Point, pan: Spot }

pub fn Camera.new(orbit: Orbit, center: Point, scale: F64) -> Camera {
  (yaw, pitch) = (orbit.yaw.to_radians(), orbit.pitch.to_radians())
  eye = vec3(yaw.sin() * pitch.cos(), pitch.sin(), yaw.cos() * pitch.cos())
  right = vec3(yaw.cos(), 0.0, -yaw.sin())
  Camera { right, up: eye.cross(right), eye, scale: scale * orbit.zoom, center, pan: orbit.pan }
}

// A camera that has all of these points in its picture, with a margin round them.
pub fn Camera.framing(orbit: Orbit, points: [Point]) -> Camera {
  aimed = Camera(Orbit { yaw: orbit.yaw, pitch: orbit.pitch }, Point.zero(), 1.0)
  var low = aimed.slope(points[0]), high = aimed.slope(points[0])
  for point in points {
    low = low.min(aimed.slope(point))
    high = high.max(aimed.slope(point))
  }

  size = (high - low).max(vec2(1.0, 1.0))
  scale = 0.8 * orbit.zoom * min(picture_width / size.x, picture_height / size.y)
  Camera { ..aimed, scale, pan: orbit.pan - (low + high) * (scale / 2.0) }
}

// How far across the picture a step in the scene goes.
pub fn Camera.slope(self, step: Point) -> Spot { vec2(step.dot(@right), -step.dot(@up)) * @scale }

pub fn Camera.project(self, point: Point) -> Spot { middle + @pan + @slope(point - @center) }

// The `points` of an SVG polyline or polygon.
pub fn Camera.outline(self, points: [Point]) -> Text {
  points.map(point => pair(@project(point))).join(" ")
}

// An SVG transform for drawing in inches on a flat surface of the scene.
pub fn Camera.plane(
  self,
  origin: Point,
  across: Point = shape.x_axis,
  up: Point = shape.y_axis,
) -> Text {
  "matrix({pair(@slope(across), places: 3)} {pair(@slope(up), places: 3)} {pair(@project(origin))})"
}

fn pair(spot: Spot, places: Int = 1) -> Text {
  "{spot.x.to_fixed(places)},{spot.y.to_fixed(places)}"
}
