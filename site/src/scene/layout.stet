// Finds room on a picture for words. Everything is in pixels from the picture's top left corner.
import vectors { vec2 }
import ./camera { Spot }

pub data Patch { x: Int, y: Int, width: Int, height: Int }

pub fn Patch.around(center: Spot, width: Int, height: Int) -> Patch {
  corner = center - vec2(F64(width), F64(height)) / 2.0
  (x, y) = (corner.x.round().to_int_clamped(), corner.y.round().to_int_clamped())
  Patch { x, y, width, height }
}

fn Patch.right(self) -> Int { @x + @width }

fn Patch.bottom(self) -> Int { @y + @height }

fn Patch.low(self) -> Spot { vec2(F64(@x), F64(@y)) }

fn Patch.high(self) -> Spot { vec2(F64(@right()), F64(@bottom())) }

pub fn Patch.center(self) -> Spot { @low().mix(@high(), 0.5) }

fn Patch.grown(self, by: Int) -> Patch {
  Patch { x: @x - by, y: @y - by, width: @width + 2 * by, height: @height + 2 * by }
}

fn Patch.holds(self, inner: Patch) -> Bool {
  @x <= inner.x and inner.right() <= @right() and @y <= inner.y and inner.bottom() <= @bottom()
}

fn Patch.overlaps(self, other: Patch) -> Bool {
  @x < other.right() and other.x < @right() and @y < other.bottom() and other.y < @bottom()
}

pub data Line { from: Spot, to: Spot }

pub fn Line.length(self) -> F64 { (@to - @from).length() }

// The part of the line that's in the patch, if there's any.
pub fn Line.within(self, patch: Patch) -> Line? {
  var enters = 0.0, leaves = 1.0
  for axis in 0..2 {
    (start, step) = (@from.component(axis), (@to - @from).component(axis))
    (low, high) = (patch.low().component(axis) - start, patch.high().component(axis) - start)
    if step == 0.0 {
      if low > 0.0 or high < 0.0 { return none }
    } else {
      enters = max(enters, min(low / step, high / step))
      leaves = min(leaves, max(low / step, high / step))
    }
  }

  if enters > leaves { return none }
  Line { from: @from.mix(@to, enters), to: @from.mix(@to, leaves) }
}

// How far the patch is from the point of the line that's nearest its center.
fn Line.gap_to(self, patch: Patch) -> F64 {
  along = (@to - @from).normalize_or_zero()
  distance = (patch.center() - @from).dot(along).clamp(0.0, @length())
  nearest = @from + along * distance
  (nearest - nearest.max(patch.low()).min(patch.high())).length()
}

// Words that belong to a line of the picture. They'd best be at the first of two places, and the
// tag with the lowest `turn` chooses before the others.
pub data Tag { owner: Line, first: Patch, second: Patch, turn: F64 = 0.0 }

// Any further from its line, and it wouldn't be clear what a tag belongs to.
const furthest = 40.0

// This much is left round a tag, which also keeps it off the picture's rounded corners.
const spacing = 4

// Where each tag goes, or none if there's no room near its line. Each stays off the `tape` where
// it can.
pub fn arrange(tags: [Tag?], picture: Patch, controls: [Patch], tape: [Line]) -> List<Patch?> {
  claim is_legible(result, tags, picture, controls)

  order = List.filled_by(tags.size, i => i).sorted_by(i => tags[i]?.turn else 0.0)
  places = take_turns(order, tags, picture, controls, tape)
  if order.all(i => tags[i] is none or places[i] is not none) { return places }

  // Others may have taken a tag's only room when they could have gone elsewhere.
  again = take_turns(order.sorted_by(i => places[i] is not none), tags, picture, controls, tape)
  if again.count(it => it is none) < places.count(it => it is none) { again } else { places }
}

fn take_turns(
  order: [Int],
  tags: [Tag?],
  picture: Patch,
  controls: [Patch],
  tape: [Line],
) -> List<Patch?> {
  claim is_legible(result, tags, picture, controls)

  var places: List<Patch?> = List.filled(tags.size, none), taken: List<Patch> = controls
  for i in order {
    invariant every place in places {
      if place is some(patch) { taken.has(patch) }
    }

    tag = tags[i] else continue
    patch = find_room(tag, picture, taken, tape) else continue
    taken.push(patch)
    places[i] = patch
  }

  places
}

// Each tag that's shown has room for all of its words, on the picture, off the controls and off
// every other tag.
spec fn is_legible(places: [Patch?], tags: [Tag?], picture: Patch, controls: [Patch]) -> Bool {
  places.size == tags.size and every i, place in places {
    if place is some(patch) {
      tags[i] is some(tag)
        and (patch.width, patch.height) == (tag.first.width, tag.first.height)
        and is_inside(patch, picture)
        and (every control in controls { are_apart(patch, control) })
        and every j, other in places {
          if j != i and other is some(it) { are_apart(patch, it) }
        }
    }
  }
}

spec fn is_inside(patch: Patch, picture: Patch) -> Bool {
  picture.x <= patch.x
    and patch.x + patch.width <= picture.x + picture.width
    and picture.y <= patch.y
    and patch.y + patch.height <= picture.y + picture.height
}

spec fn are_apart(one: Patch, other: Patch) -> Bool {
  one.x + one.width <= other.x
    or other.x + other.width <= one.x
    or one.y + one.height <= other.y
    or other.y + other.height <= one.y
}

// The nearest room to a wanted place is in line with it or up against something, both across and
// down. So only those places are tried.
fn find_room(tag: Tag, picture: Patch, taken: [Patch], tape: [Line]) -> Patch? {
  claim if result is some(patch) {
    (patch.width, patch.height) == (tag.first.width, tag.first.height)
      and is_inside(patch, picture)
      and every other in taken { are_apart(patch, other) }
  }

  (width, height) = (tag.first.width, tag.first.height)
  (frame, blocks) = (picture.grown(-spacing), taken.map(patch => patch.grown(spacing)))
  lefts = [tag.first.x, tag.second.x, frame.x, frame.right() - width]
    + blocks.flat_map(block => [block.x - width, block.right()])
  tops = [tag.first.y, tag.second.y, frame.y, frame.bottom() - height]
    + blocks.flat_map(block => [block.y - height, block.bottom()])
  corners = lefts.flat_map(x => tops.map(y => (x, y)))
  free = corners.map(((x, y)) => Patch { x, y, width, height }).filter(patch => {
    frame.holds(patch)
      and not blocks.any(block => block.overlaps(patch))
      and tag.owner.gap_to(patch) <= furthest
  })

  free.min_by(patch => awkwardness(tag, patch, tape))
}

// Sliding along its line costs a tag less than leaving it, or than hiding the tape.
fn awkwardness(tag: Tag, patch: Patch, tape: [Line]) -> F64 {
  from_first = (patch.low() - tag.first.low()).length()
  from_second = (patch.low() - tag.second.low()).length()
  hidden = tape.filter_map(line => line.within(patch.grown(spacing)))
  min(from_first, from_second + 10.0)
    + 2.0 * tag.owner.gap_to(patch)
    + 2.0 * hidden.sum(line => line.length())
}
