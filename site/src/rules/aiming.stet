// Works out the one length and spin that bring some bends nearest to the other box. That's quick
// enough to do for thousands of proposals, but it ignores the obstacles, and can miss a pipe that
// only just fits.
import ./bender { Bend }
import ./cutting
import ./fitting { Seating }
import ./inches
import ./pipe { Pipe }
import ./shape { Shape }
import ./wall { Side, Wall }

// A proposal that has been bent, cut to suit, and held with its red end in one box.
pub data Candidate { pipe: Pipe, seating: Seating, arrival: fitting.Arrival }

// These bends aimed from each box, wherever they then reach the other.
pub fn candidates(wall: Wall, bends: [Bend]) -> List<Candidate> {
  stick = Pipe.with_bends(bends) else return []
  Side.all.filter_map(side => aim(wall, stick, side))
}

// Cuts the stick and spins it to end as near the other box as it can, if that's near enough.
fn aim(wall: Wall, stick: Pipe, side: Side) -> Candidate? {
  (from, to) = wall.boxes_from(side)
  target = from.exit().inverse().times(to.exit())
  end = Shape(stick).far_end

  // Where the knockouts are parallel, every spin gives the same heading, so go by position.
  is_parallel = shape.heading(target).x.abs() > 0.5
  (have, want) = if is_parallel {
    (end.at, target.at)
  } else {
    (shape.heading(end), -shape.heading(target))
  }

  degrees = (want.z.atan2(want.y) - have.z.atan2(have.y)).to_degrees()
  steps = (degrees * F64(fitting.spins_per_degree)).round().to_int_clamped()
  seating = Seating { end: :red, side, spin: steps.floor_mod(fitting.spin_count) }

  spun = shape.turned(shape.x_axis, degrees).times(end)
  excess = inches.to_sixteenths((spun.at - target.at).dot(shape.heading(spun)))
  pipe = try cutting.on_new_stick(stick, inches.stick_length - excess)
  arrival = fitting.arrival(wall, Shape(pipe), seating)
  if arrival.reaches() { Candidate { pipe, seating, arrival } } else { none }
}

// A saddle ends on the line that it starts on, so aiming it says nothing about its spin.
pub fn Candidate.spins_to_try(self) -> List<fitting.Spin> {
  end = Shape(@pipe).far_end.at
  if end.y.hypot(end.z) > fitting.max_gap { return [@seating.spin] }
  roll = @pipe.bends.first()?.roll else 0
  [0, 90, 180, 270].map(turn => (roll + turn) % 360 * fitting.spins_per_degree)
}
