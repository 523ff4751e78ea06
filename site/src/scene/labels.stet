// Where the boxes' names and the tape's labels go on the picture of a wall.
import vectors { vec2 }
import ../rules/jobs { Sheet }
import ../rules/shape { Point }
import ../rules/tape { Leg }
import ../rules/wall { WallBox }
import ./camera { Camera, Spot, picture_width }
import ./layout { Line, Patch, Tag }

// The names, and then a label for each leg.
pub fn words(sheet: Sheet, legs: [Leg]) -> List<Text> {
  [sheet.wall.left.name, sheet.wall.right.name] + legs.map(leg => leg.text)
}

// How the browser has drawn the picture, what's over it, and the width and height of each of those
// words. A phone leaves out the names, which then have no size.
pub data Measures { picture: Patch, covered: List<Patch>, sizes: List<(Int, Int)?> }

// A yellow point is this many pixels across.
const point_size = 24

// Where each of the words goes, if it's shown.
pub fn places(sheet: Sheet, legs: [Leg], camera: Camera, measures: Measures) -> List<Patch?> {
  picture = measures.picture
  points = tape.landmarks(sheet)
    .map(landmark => Patch.around(in_pixels(landmark.at, camera, picture), point_size, point_size))
  blade = legs.map(leg => line_between(leg.from, leg.to, camera, picture))
  var tags = List<Tag?>()
  for box in [sheet.wall.left, sheet.wall.right] {
    (first, second) = places_for_name(box, legs)
    tags.push(
      name(line_between(first, second, camera, picture), measures.sizes[tags.size], picture)
    )
  }

  for i, leg in legs {
    tags.push(label(blade[i], usual_side(leg), measures.sizes[tags.size], picture))
  }

  layout.arrange(tags, picture, points + measures.covered, blade)
}

fn in_pixels(point: Point, camera: Camera, picture: Patch) -> Spot {
  camera.project(point) * (F64(picture.width) / picture_width)
}

fn line_between(from: Point, to: Point, camera: Camera, picture: Patch) -> Line {
  Line { from: in_pixels(from, camera, picture), to: in_pixels(to, camera, picture) }
}

// A name goes above its box, unless the pipe or the tape needs that room. Its second choice is the
// other side.
pub fn places_for_name(box: WallBox, legs: [Leg]) -> (Point, Point) {
  is_below = match box.facing {
    :up => true
    :down => false
    :left | :right => legs.any(leg => leg.from.x == box.knockout.x and leg.to.y > leg.from.y)
  }

  middle = box.knockout - shape.heading(box.exit()) * 2.0
  step = shape.y_axis * (if is_below { -4.2 } else { 4.2 })
  (middle + step, middle - step)
}

fn name(through_box: Line, size: (Int, Int)?, picture: Patch) -> Tag? {
  (width, height) = try size
  Tag {
    owner: try through_box.within(picture),
    first: Patch.around(through_box.from, width, height),
    second: Patch.around(through_box.to, width, height),
  }
}

// A label goes left of a plumb leg, below a level one, and right of one that's square to the wall.
fn usual_side(leg: Leg) -> Spot {
  if leg.from.y != leg.to.y { return vec2(-1.0, 0.0) }
  if leg.from.x != leg.to.x { vec2(0.0, 1.0) } else { vec2(1.0, 0.0) }
}

// A label stands aside from as much of its leg as is in the picture, so a short leg isn't hidden.
fn label(leg: Line, side: Spot, size: (Int, Int)?, picture: Patch) -> Tag? {
  ((width, height), owner) = (try size, try leg.within(picture))
  square = (leg.to - leg.from).perpendicular().normalize() else side
  clearance = square.abs().dot(vec2(F64(width), F64(height))) / 2.0 + 8.0

  // The more that the leg slants toward that side, the further the label has to go, up to a point.
  step = side * (clearance / max(square.dot(side).abs(), 0.5))
  middle = owner.from.mix(owner.to, 0.5)
  Tag {
    owner,
    first: Patch.around(middle + step, width, height),
    second: Patch.around(middle - step, width, height),
    // The names choose first, and then the shortest leg, which has the least room beside it.
    turn: owner.length(),
  }
}
