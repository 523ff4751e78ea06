// Finds a seating that fits, fast enough to ask of many lengths in turn. Where the fitting tries
// every spin, this skips those that are too near a bad one to do any better.
import ./bender
import ./fitting { Seating }
import ./pipe { Pipe }
import ./shape { Point, Shape }
import ./wall { Side, Wall, WallBox }

// A way to hold the pipe so that it passes, which the fitting has confirmed.
pub fn passing_seating(wall: Wall, pipe: Pipe) -> Seating? {
  claim if result is some(found) {
    pipe.total_degrees() <= wall.allowance and fitting.fits(wall, Shape(pipe), found)
  }

  bent = Shape(pipe)
  seating = try first_seating(wall, bent)
  passes = pipe.total_degrees() <= wall.allowance and fitting.fits(wall, bent, seating)
  if passes { seating } else { none }
}

// The first way found that the shape reaches and clears, which may not be the tidiest.
pub fn first_seating(wall: Wall, bent: Shape) -> Seating? {
  claim if result is some(found) and fitting.fits(wall, bent, found) returns fits { fits }

  for end in bender.End.all {
    for side in Side.all {
      var spin = 0
      while spin < fitting.spin_count {
        seating = Seating { end, side, spin }
        needed = spin_to_reach(wall, bent, seating) else spin_to_clear(wall, bent, seating)
        radians = needed else return seating
        steps = radians.to_degrees() * F64(fitting.spins_per_degree)
        spin += steps.to_int_clamped(1, fitting.spin_count)
      }
    }
  }

  none
}

// The least spin that could close the gap, if the pipe doesn't reach. For boxes in line, it's
// endless.
fn spin_to_reach(wall: Wall, bent: Shape, seating: Seating) -> F64? {
  claim (result is none) == fitting.arrival(wall, bent, seating).reaches()

  arrival = fitting.arrival(wall, bent, seating)
  if arrival.reaches() { return none }
  (from, to) = wall.boxes_from(seating.side)
  excess = arrival.gap.length() - fitting.max_gap
  if excess > 0.0 { excess / distance_from_axis(from, to.knockout) } else { 0.0 }
}

// The fitting can miss a graze that's less than this many inches deep.
const graze = 1.0 / 128.0

// The least spin that could free the pipe from an obstacle, if it hits one. Any buried point gives
// a bound, so only the two inches past the contact are looked at.
fn spin_to_clear(wall: Wall, bent: Shape, seating: Seating) -> F64? {
  claim if fitting.is_clear(wall, bent, seating) returns is_clear { (result is none) == is_clear }

  place = fitting.placement(wall, bent, seating)
  from = wall.boxes_from(seating.side).0
  for obstacle in wall.obstacles() {
    contact = fitting.first_contact(bent, place, obstacle) else continue
    bounds = shape.stations(contact, min(contact + 2.0, bent.length)).map(distance => {
      point = place.transform_point(bent.point_at(distance))
      depth = bender.pipe_radius - obstacle.solid.distance_to(point) - graze
      if depth > 0.0 { depth / distance_from_axis(from, point) } else { 0.0 }
    })

    return bounds.max() else panic("a stretch has stations")
  }

  none
}

// How far a point moves for each radian that a pipe is spun in this box.
fn distance_from_axis(box: WallBox, point: Point) -> F64 {
  (point - box.knockout).cross(shape.heading(box.exit())).length()
}
