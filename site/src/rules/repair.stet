// Looks for the passing pipe that's most like a failed one. proposals.stet suggests the bends,
// and the fitting has the last word on each, in `verify`.
import ./bender { Bend }
import ./fitting { Seating }
import ./inches { Sixteenths }
import ./jobs { Sheet }
import ./likeness
import ./pipe { Pipe }
import ./proposals
import ./shape { Shape }
import ./spinning
import ./wall { Side, Wall }

pub data Repair { pipe: Pipe, seating: Seating }

pub fn Repair.works_on(self, wall: Wall) -> Bool {
  @pipe.total_degrees() <= wall.allowance and fitting.fits(wall, Shape(@pipe), @seating)
}

// Putting a slip back to the job's example comes before making up for it somewhere else, and so
// does finishing a pipe that's only begun. For any other pipe, smaller changes are tried first, and
// only the last resort swaps its bends for the example's.
pub fn nearest(sheet: Sheet, pipe: Pipe) -> Repair? {
  claim if result is some(repair) { repair.works_on(sheet.wall) }
  claim if fitting.passes(sheet.wall, sheet.example) { result is not none }

  best_of(sheet.wall, pipe, [pipe.bends])
    else cut_to_suit(sheet.wall, pipe, proposals.angles_put_back(pipe.bends, sheet.example))
    else best_of(sheet.wall, pipe, proposals.one_slip_undone(pipe.bends, sheet.example))
    else best_of(sheet.wall, pipe, proposals.completions(pipe.bends, sheet.example))
    else best_of(sheet.wall, pipe, proposals.finished_offsets(pipe.bends, sheet.example))
    else best_of(sheet.wall, pipe, proposals.single_changes(pipe.bends, sheet.example))
    else first_of(sheet.wall, pipe, proposals.slides(pipe.bends, sheet.example))
    else first_of(sheet.wall, pipe, proposals.grafts(pipe.bends, sheet.example))
    else as_worked(sheet)
}

// The example just as it is. Aiming can miss a pipe that passes, but the fitting can't.
fn as_worked(sheet: Sheet) -> Repair? {
  if sheet.example.total_degrees() > sheet.wall.allowance { return none }
  seating = try fitting.find_seating(sheet.wall, Shape(sheet.example))
  Repair { pipe: sheet.example, seating }
}

// A proposal that has been bent, cut to suit, and held with its red end in one box.
type Candidate { pipe: Pipe, seating: Seating, arrival: fitting.Arrival }

fn candidates(wall: Wall, bends: [Bend]) -> List<Candidate> {
  stick = Pipe.with_bends(bends) else return []
  Side.all.filter_map(side => aim(wall, stick, side))
}

// Cuts the stick and spins it to end as near the other box as it can, if that's near enough.
fn aim(wall: Wall, stick: Pipe, side: Side) -> Candidate? {
  (from, to) = wall.boxes_from(side)
  target = from.exit().inverse().times(to.exit())
  end = Shape(stick).far_end

  // Where the knockouts are parallel, every spin gives the same heading, so go by position.
  is_parallel = shape.heading(target).x.abs() > 0.5
  (have, want) = if is_parallel {
    (end.at, target.at)
  } else {
    (shape.heading(end), -shape.heading(target))
  }

  degrees = (want.z.atan2(want.y) - have.z.atan2(have.y)).to_degrees()
  steps = (degrees * F64(fitting.spins_per_degree)).round().to_int_clamped()
  seating = Seating { end: :red, side, spin: steps.floor_mod(fitting.spin_count) }

  spun = shape.turned(shape.x_axis, degrees).times(end)
  excess = inches.to_sixteenths((spun.at - target.at).dot(shape.heading(spun)))
  pipe = try cut_to(stick, inches.stick_length - excess)
  arrival = fitting.arrival(wall, Shape(pipe), seating)
  if arrival.reaches() { Candidate { pipe, seating, arrival } } else { none }
}

fn cut_to(stick: Pipe, length: Int) -> Pipe? {
  var pipe = try Pipe.with_bends(stick.bends)
  if length != pipe.length {
    pipe.cut(try Sixteenths.of(length)) catch _ { return none }
  }

  pipe
}

// Keeps the length that the pipe was really cut to, if that works too.
fn verify(wall: Wall, made: Pipe, candidate: Candidate) -> Repair? {
  claim if result is some(repair) { repair.works_on(wall) }

  for length in [made.length, candidate.pipe.length] {
    pipe = cut_to(candidate.pipe, length) else continue
    for spin in spins_to_try(candidate) {
      repair = Repair { pipe, seating: Seating { ..candidate.seating, spin } }
      if repair.works_on(wall) { return repair }
    }
  }

  none
}

// A saddle ends on the line that it starts on, so aiming it says nothing about its spin.
fn spins_to_try(candidate: Candidate) -> List<fitting.Spin> {
  end = Shape(candidate.pipe).far_end.at
  if end.y.hypot(end.z) > fitting.max_gap { return [candidate.seating.spin] }
  roll = candidate.pipe.bends.first()?.roll else 0
  [0, 90, 180, 270].map(turn => (roll + turn) % 360 * fitting.spins_per_degree)
}

fn first_verified(wall: Wall, made: Pipe, found: [Candidate]) -> Repair? {
  claim if result is some(repair) { repair.works_on(wall) }

  for candidate in found {
    if verify(wall, made, candidate) is some(repair) { return repair }
  }

  none
}

fn first_of(wall: Wall, made: Pipe, proposed: [List<Bend>]) -> Repair? {
  first_verified(wall, made, proposed.flat_map(bends => candidates(wall, bends)))
}

// Aiming misses a pipe that only just fits, so this goes on to try every length, held every way.
fn cut_to_suit(wall: Wall, made: Pipe, proposal: Pipe?) -> Repair? {
  claim if result is some(repair) { repair.works_on(wall) }

  stick = try proposal
  if first_of(wall, made, [stick.bends]) is some(repair) { return repair }
  for length in spanning_lengths(wall, stick).sorted_by(it => (it - made.length).abs()) {
    pipe = cut_to(stick, length) else continue
    seating = spinning.find_seating(wall, Shape(pipe)) else continue
    repair = Repair { pipe, seating }
    if repair.works_on(wall) { return repair }
  }

  none
}

// The lengths that leave the stick's ends as far apart as the knockouts, give or take the gap.
pub fn spanning_lengths(wall: Wall, stick: Pipe) -> List<Int> {
  span = (wall.right.knockout - wall.left.knockout).length()
  bent = Shape(stick)
  var lengths = List<Int>()
  for length in 1..=stick.length {
    end = bent.point_at(inches.from_ticks(inches.to_ticks(length)))
    if (end.length() - span).abs() <= fitting.max_gap { lengths.push(length) }
  }

  lengths
}

// A change that makes the pipe land true has found the mistake, while one that scrapes in has only
// made up for it. Of two that are as true, the later is taken, since all before it was sound.
fn best_of(wall: Wall, made: Pipe, proposed: [List<Bend>]) -> Repair? {
  var found = proposed.flat_map(bends => candidates(wall, bends))
  found.sort_by(candidate => {
    hundredths = (candidate.arrival.gap.length() * 100.0).to_int_clamped()
    skew = candidate.arrival.skew.round().to_int_clamped()
    moved = (made.bends.sum(bend => bend.mark) - candidate.pipe.bends.sum(bend => bend.mark)).abs()
    (
      skew,
      hundredths / 25,
      moved > 0,
      -likeness.shared_count(made.bends, candidate.pipe.bends),
      hundredths,
      moved,
    )
  })

  first_verified(wall, made, found)
}
