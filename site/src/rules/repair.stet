// Chooses the passing pipe that's most like a failed one. proposals.stet suggests the bends,
// aiming.stet cuts and holds them, and the fitting has the last word on each.
import ./aiming { Candidate }
import ./bender { Bend }
import ./cutting
import ./fitting { Seating }
import ./jobs { Sheet }
import ./likeness
import ./pipe { Pipe }
import ./proposals
import ./shape { Shape }
import ./spinning
import ./wall { Wall }

// The repaired pipe, which the debrief shows as one that would pass, and how it's held.
pub data Repair { pipe: Pipe, seating: Seating }

pub fn Repair.works_on(self, wall: Wall) -> Bool {
  @pipe.total_degrees() <= wall.allowance and fitting.fits(wall, Shape(@pipe), @seating)
}

// Putting a slip back to the worked pipe comes before making up for it somewhere else, and so
// does finishing a pipe that's only begun. For any other pipe, smaller changes are tried first, and
// only the last resort swaps its bends for the worked pipe's.
pub fn nearest(sheet: Sheet, pipe: Pipe) -> Repair? {
  claim if result is some(repair) { repair.works_on(sheet.wall) }
  claim if fitting.passes(sheet.wall, sheet.worked_pipe) { result is not none }

  best_of(sheet.wall, pipe, [pipe.bends])
    else cut_to_suit(sheet.wall, pipe, proposals.angles_put_back(pipe.bends, sheet.worked_pipe))
    else best_of(sheet.wall, pipe, proposals.one_slip_undone(pipe.bends, sheet.worked_pipe))
    else best_of(sheet.wall, pipe, proposals.completions(pipe.bends, sheet.worked_pipe))
    else best_of(sheet.wall, pipe, proposals.finished_offsets(pipe.bends, sheet.worked_pipe))
    else best_of(sheet.wall, pipe, proposals.single_changes(pipe.bends, sheet.worked_pipe))
    else first_of(sheet.wall, pipe, proposals.slides(pipe.bends, sheet.worked_pipe))
    else first_of(sheet.wall, pipe, proposals.grafts(pipe.bends, sheet.worked_pipe))
    else as_worked(sheet)
}

// The worked pipe just as it is. Aiming can miss a pipe that passes, but the fitting can't.
fn as_worked(sheet: Sheet) -> Repair? {
  if sheet.worked_pipe.total_degrees() > sheet.wall.allowance { return none }
  seating = try fitting.tidiest_seating(sheet.wall, Shape(sheet.worked_pipe))
  Repair { pipe: sheet.worked_pipe, seating }
}

// The first proposal that passes.
fn first_of(wall: Wall, made: Pipe, proposed: [List<Bend>]) -> Repair? {
  first_verified(wall, made, proposed.flat_map(bends => aiming.candidates(wall, bends)))
}

// Aiming misses a pipe that only just fits, so this goes on to try every length, held every way.
fn cut_to_suit(wall: Wall, made: Pipe, proposal: Pipe?) -> Repair? {
  claim if result is some(repair) { repair.works_on(wall) }

  stick = try proposal
  if first_of(wall, made, [stick.bends]) is some(repair) { return repair }
  for length in cutting.spanning_lengths(wall, stick).sorted_by(it => (it - made.length).abs()) {
    pipe = cutting.on_new_stick(stick, length) else continue
    if spinning.passing_seating(wall, pipe) is some(seating) { return Repair { pipe, seating } }
  }

  none
}

// The proposal that passes with the best rank.
fn best_of(wall: Wall, made: Pipe, proposed: [List<Bend>]) -> Repair? {
  var found = proposed.flat_map(bends => aiming.candidates(wall, bends))
  found.sort_by(candidate => rank_of(candidate, made))
  first_verified(wall, made, found)
}

// The fields are compared in order, and the lowest rank is the best.
type Rank {
  // A change that makes the pipe land true has found the mistake, while one that scrapes in has
  // only made up for it.
  degrees_of_skew: Int,
  whole_quarters_of_gap: Int,
  // Of two that are as true, one that leaves the marks alone is taken, and then the later, since
  // all before it was sound.
  moves_marks: Bool,
  bends_from_first_change: Int,
  // These only break ties.
  hundredths_of_gap: Int,
  sixteenths_moved: Int,
}

Rank is Ordered

// The rules of thumb themselves land up to 3/16" out, so gaps are first compared only by the
// quarter inch. Otherwise a chance hundredth would decide which bend is blamed.
const hundredths_in_a_quarter = 25

fn rank_of(candidate: Candidate, made: Pipe) -> Rank {
  bends = candidate.pipe.bends
  hundredths_of_gap = (candidate.arrival.gap.length() * 100.0).to_int_clamped()
  sixteenths_moved = (made.bends.sum(bend => bend.mark) - bends.sum(bend => bend.mark)).abs()
  Rank {
    degrees_of_skew: candidate.arrival.skew.round().to_int_clamped(),
    whole_quarters_of_gap: hundredths_of_gap / hundredths_in_a_quarter,
    moves_marks: sixteenths_moved > 0,
    bends_from_first_change: made.bends.size - likeness.shared_count(made.bends, bends),
    hundredths_of_gap,
    sixteenths_moved,
  }
}

fn first_verified(wall: Wall, made: Pipe, found: [Candidate]) -> Repair? {
  claim if result is some(repair) { repair.works_on(wall) }

  for candidate in found {
    if verify(wall, made, candidate) is some(repair) { return repair }
  }

  none
}

// Keeps the length that the pipe was really cut to, if that works too.
fn verify(wall: Wall, made: Pipe, candidate: Candidate) -> Repair? {
  claim if result is some(repair) { repair.works_on(wall) }

  for length in [made.length, candidate.pipe.length] {
    pipe = cutting.on_new_stick(candidate.pipe, length) else continue
    for spin in candidate.spins_to_try() {
      repair = Repair { pipe, seating: Seating { ..candidate.seating, spin } }
      if repair.works_on(wall) { return repair }
    }
  }

  none
}
