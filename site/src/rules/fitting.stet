// The trial fitting. It judges only a pipe's shape, and knows nothing of how a job is meant to be
// done, so it tries the pipe every way round, as a person would.
import extra/space
import ./bender { End }
import ./pipe { Pipe }
import ./shape { Point, Pose, Shape }
import ./wall { Obstacle, Side, Wall }

// A connector takes a pipe that ends within this many inches of it, and this many degrees of
// square.
pub const max_gap = 0.5
pub const max_skew = 5.0

pub const spins_per_degree = 4
pub const spin_count = 360 * spins_per_degree
pub type Spin = Int where 0 <= it < spin_count

// One way to hold a pipe to the wall: with an end in one box, and spun in its connector.
pub data Seating { end: End, side: Side, spin: Spin }

// Which box the red end goes to.
pub fn Seating.red_side(self) -> Side {
  match (@end, @side) {
    (:red, :left) | (:far, :right) => :left
    (:red, :right) | (:far, :left) => :right
  }
}

// What carries a shape's points onto the wall.
pub fn placement(wall: Wall, bent: Shape, seating: Seating) -> Pose {
  spin = shape.turned(shape.x_axis, F64(seating.spin) / F64(spins_per_degree))
  seated = wall.boxes_from(seating.side).0.exit().times(spin)
  match seating.end {
    :red => seated
    :far => seated.times(bent.far_end.times(shape.turned(shape.y_axis, 180.0)).inverse())
  }
}

// Where the loose end is, how far that is from the other knockout, and how far it's out of square.
pub data Arrival { at: Point, gap: Point, skew: F64 }

pub fn arrival(wall: Wall, bent: Shape, seating: Seating) -> Arrival {
  loose_end = match seating.end {
    :red => bent.far_end
    :far => shape.turned(shape.y_axis, 180.0)
  }

  end = placement(wall, bent, seating).times(loose_end)
  target = wall.boxes_from(seating.side).1.exit()
  skew = space.angle_between(shape.heading(end), -shape.heading(target)).to_degrees()

  // Without the rounding, a bend that's out by exactly the limit would pass or fail by chance.
  Arrival { at: end.at, gap: end.at - target.at, skew: (skew * 1000.0).round() / 1000.0 }
}

pub fn Arrival.reaches(self) -> Bool {
  // These are README.md's figures, so that a change to a constant can't go unnoticed.
  claim result == (@gap.length() <= 0.5 and @skew <= 5.0)

  @gap.length() <= max_gap and @skew <= max_skew
}

// How far from its red end the pipe first touches the obstacle, if it does.
pub fn first_contact(bent: Shape, place: Pose, obstacle: Obstacle) -> F64? {
  var distance = 0.0
  loop {
    point = place.transform_point(bent.point_at(distance))
    clearance = obstacle.solid.distance_to(point) - bender.pipe_radius
    if clearance < 0.0 { return distance }
    if distance >= bent.length { return none }

    // The pipe can't get to the obstacle in less than its clearance, however it curves.
    distance = min(distance + max(clearance, 1.0 / 64.0), bent.length)
  }
}

pub fn is_clear(wall: Wall, bent: Shape, seating: Seating) -> Bool {
  place = placement(wall, bent, seating)
  wall.obstacles().all(obstacle => first_contact(bent, place, obstacle) is none)
}

pub fn fits(wall: Wall, bent: Shape, seating: Seating) -> Bool {
  arrival(wall, bent, seating).reaches() and is_clear(wall, bent, seating)
}

pub fn spins(end: End, side: Side) -> List<Seating> {
  claim every spin: Spin { result.has(Seating { end, side, spin }) }

  var seatings = List<Seating>()
  for spin in 0..spin_count { seatings.push(Seating { end, side, spin }) }
  seatings
}

fn all_seatings() -> List<Seating> {
  claim every seating: Seating { result.has(seating) }

  spins(:red, :left) + spins(:red, :right) + spins(:far, :left) + spins(:far, :right)
}

// A pipe often reaches in several ways that are nearly as close, and a saddle does at every spin.
// So these weights, in inches of gap, favor the way that a person would hold it. One is for each
// step of spin away from level or plumb, and comes to 0.36" at 45°, so a rolling offset still leans
// as far as it needs to. The other is for each place down the order of ends and boxes: the red end
// before the far one, and then the left box before the right.
const untidiness_of_tilt = 0.002
const untidiness_of_swap = 0.1

// How untidy a seating looks. This only chooses among those that reach, so it never decides a pass.
fn untidiness(wall: Wall, bent: Shape, seating: Seating) -> F64 {
  quarter_turn = spin_count / 4
  tilt = min(seating.spin % quarter_turn, quarter_turn - seating.spin % quarter_turn)
  swaps = Int(seating.end) * 2 + Int(seating.side)
  gap = arrival(wall, bent, seating).gap.length()
  gap + F64(tilt) * untidiness_of_tilt + F64(swaps) * untidiness_of_swap
}

// Every way that the shape reaches both boxes, from the tidiest.
pub fn ways_to_reach(wall: Wall, bent: Shape) -> List<Seating> {
  claim every seating: Seating {
    result.has(seating) == arrival(wall, bent, seating).reaches()
  }

  var reaching = all_seatings().filter(seating => arrival(wall, bent, seating).reaches())
  reaching.sort_by(seating => untidiness(wall, bent, seating))
  reaching
}

// The tidiest way that the shape reaches both boxes and clears the obstacles, if there is one.
pub fn tidiest_seating(wall: Wall, bent: Shape) -> Seating? {
  claim if result is some(found) { fits(wall, bent, found) }
  claim if result is none {
    every seating: Seating { not fits(wall, bent, seating) }
  }

  ways_to_reach(wall, bent).first_where(seating => is_clear(wall, bent, seating))
}

pub fn passes(wall: Wall, pipe: Pipe) -> Bool {
  spec bent = Shape(pipe)
  spec total = pipe.bends.sum(bend => bender.after_springback(bend.pull))

  // Any shape that reaches both boxes, clears the obstacles and stays within the allowance passes.
  claim every seating: Seating {
    if fits(wall, bent, seating) and total <= wall.allowance { result }
  }

  // Nothing else does.
  claim if result {
    total <= wall.allowance and any seating: Seating { fits(wall, bent, seating) }
  }

  pipe.total_degrees() <= wall.allowance and tidiest_seating(wall, Shape(pipe)) is not none
}
