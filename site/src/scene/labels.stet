// Where the boxes' names and the tape's labels go on the picture of a wall.
import vectors { vec2 }
import ../rules/jobs { Sheet }
import ../rules/shape { Point }
import ../rules/tape { Leg }
import ../rules/wall { Wall, WallBox }
import ./camera { Camera, Spot, picture_width }
import ./layout { Line, Patch, Tag }

// A reading has at most one leg that's plumb, one that's level and one that's square to the wall.
pub type LabelId = left_box | right_box | plumb_leg | level_leg | square_leg

pub type Subject = box(WallBox) | leg(Leg)

// A box's name, or what the tape reads along one leg.
pub data Label { key id: LabelId, subject: Subject, text: Text }

pub fn of(wall: Wall, legs: [Leg]) -> List<Label> {
  [
    Label { id: :left_box, subject: :box(wall.left), text: wall.left.name },
    Label { id: :right_box, subject: :box(wall.right), text: wall.right.name },
  ] + legs.map(leg => Label { id: id_of(leg), subject: :leg(leg), text: leg.text })
}

fn id_of(leg: Leg) -> LabelId {
  if leg.from.y != leg.to.y { return :plumb_leg }
  if leg.from.x != leg.to.x { :level_leg } else { :square_leg }
}

// How the browser has drawn the picture, what's over it, and the width and height of each label. A
// phone leaves out the names, which then have no size.
pub data Measures { picture: Patch, covered: List<Patch>, sizes: Map<LabelId, (Int, Int)> }

// A yellow point is this many pixels across.
const point_size = 24

// Where each label that's shown goes.
pub fn places(
  sheet: Sheet,
  legs: [Leg],
  camera: Camera,
  measures: Measures,
) -> Map<LabelId, Patch> {
  picture = measures.picture
  points = tape.landmarks(sheet)
    .map(landmark => Patch.around(in_pixels(landmark.at, camera, picture), point_size, point_size))
  blade = legs.map(leg => line_between(leg.from, leg.to, camera, picture))
  wanted = of(sheet.wall, legs)
  tags = wanted.map(label => {
    size = try measures.sizes.get(label.id)
    match label.subject {
      :box(box) => {
        NamePlaces { usual, other } = places_for_name(box, legs)
        tag_for_name(line_between(usual, other, camera, picture), size, picture)
      }
      :leg(leg) =>
        tag_for_leg(line_between(leg.from, leg.to, camera, picture), usual_side(leg), size, picture)
    }
  })

  var found = Map<LabelId, Patch>()
  for i, place in layout.arrange(tags, picture, points + measures.covered, blade) {
    if place is some(patch) { found[wanted[i].id] = patch }
  }

  found
}

fn in_pixels(point: Point, camera: Camera, picture: Patch) -> Spot {
  camera.project(point) * (F64(picture.width) / picture_width)
}

fn line_between(from: Point, to: Point, camera: Camera, picture: Patch) -> Line {
  Line { from: in_pixels(from, camera, picture), to: in_pixels(to, camera, picture) }
}

pub data NamePlaces { usual: Point, other: Point }

// A name goes above its box, unless the pipe or the tape needs that room. Its second choice is the
// other side.
pub fn places_for_name(box: WallBox, legs: [Leg]) -> NamePlaces {
  is_below = match box.facing {
    :up => true
    :down => false
    :left | :right => legs.any(leg => leg.from.x == box.knockout.x and leg.to.y > leg.from.y)
  }

  step = shape.y_axis * (if is_below { -4.2 } else { 4.2 })
  NamePlaces { usual: box.center() + step, other: box.center() - step }
}

fn tag_for_name(through_box: Line, size: (Int, Int), picture: Patch) -> Tag? {
  (width, height) = size
  Tag {
    owner: try through_box.within(picture),
    first: Patch.around(through_box.from, width, height),
    second: Patch.around(through_box.to, width, height),
  }
}

// A label goes left of a plumb leg, below a level one, and right of one that's square to the wall.
fn usual_side(leg: Leg) -> Spot {
  match id_of(leg) {
    :plumb_leg => vec2(-1.0, 0.0)
    :level_leg => vec2(0.0, 1.0)
    else => vec2(1.0, 0.0)
  }
}

// A label stands aside from as much of its leg as is in the picture, so a short leg isn't hidden.
fn tag_for_leg(leg: Line, side: Spot, size: (Int, Int), picture: Patch) -> Tag? {
  ((width, height), owner) = (size, try leg.within(picture))
  square = (leg.to - leg.from).perpendicular().normalize() else side
  clearance = square.abs().dot(vec2(F64(width), F64(height))) / 2.0 + 8.0

  // The more that the leg slants toward that side, the further the label has to go, up to a point.
  step = side * (clearance / max(square.dot(side).abs(), 0.5))
  middle = owner.from.mix(owner.to, 0.5)
  Tag {
    owner,
    first: Patch.around(middle + step, width, height),
    second: Patch.around(middle - step, width, height),
    // The names choose first, and then the shortest leg, which has the least room beside it.
    turn: owner.length(),
  }
}
