// What a trial fitting shows: how the pipe was held, what it hit and missed, and why.
import ./debrief { Fault }
import ./fitting { Arrival, Seating }
import ./jobs { Sheet }
import ./pipe { Pipe }
import ./remedy { Remedy }
import ./repair { Repair }
import ./shape { Shape }
import ./wall { Kind, Wall }

// `distance` is in inches from the red end.
pub data Collision { kind: Kind, distance: F64 }

// A repair is turned round if its red end is at the other box from the pipe's.
pub data Debrief { fault: Fault, repair: Repair, remedy: Remedy, is_turned_round: Bool }

pub data Trial {
  seating: Seating,
  arrival: Arrival,
  collisions: List<Collision>,
  is_within_allowance: Bool,
  debrief: Debrief?,
}

pub fn Trial.passes(self) -> Bool {
  @arrival.reaches() and @collisions.is_empty() and @is_within_allowance
}

pub fn run(sheet: Sheet, pipe: Pipe) -> Trial {
  // The three checks that are shown are all met just when some way of holding the pipe passes.
  claim result.passes() == fitting.passes(sheet.wall, pipe)

  // Each check is true of the pipe that was made, held the way that it's shown.
  claim result.arrival.reaches()
    == fitting.arrival(sheet.wall, Shape(pipe), result.seating).reaches()
  claim result.collisions.is_empty() == fitting.is_clear(sheet.wall, Shape(pipe), result.seating)
  claim result.is_within_allowance == (pipe.total_degrees() <= sheet.wall.allowance)

  // Nobody is told of a miss if any way of holding the pipe reaches both boxes.
  claim every seating: Seating {
    if fitting.arrival(sheet.wall, Shape(pipe), seating).reaches() { result.arrival.reaches() }
  }

  // Nobody is blamed for a good pipe, or told to make one that wouldn't pass.
  claim if result.debrief is some(found) {
    not result.passes() and found.repair.works_on(sheet.wall)
  }

  claim if result.debrief is some(found) {
    found.fault == debrief.first_fault(pipe, found.repair.pipe)
      and found.remedy == remedy.of(sheet.wall, pipe, found.repair.pipe)
  }

  // Every failed pipe gets a debrief, on a job whose worked answer passes.
  claim if fitting.passes(sheet.wall, sheet.worked_pipe) {
    result.passes() or result.debrief is not none
  }

  bent = Shape(pipe)
  is_within_allowance = pipe.total_degrees() <= sheet.wall.allowance
  fit = fitting.tidiest_seating(sheet.wall, bent)
  passes = fit is not none and is_within_allowance
  nearest = if passes { none } else { repair.nearest(sheet, pipe) }
  seating = hold(sheet.wall, bent, fit, nearest)
  Trial {
    seating,
    arrival: fitting.arrival(sheet.wall, bent, seating),
    collisions: collisions(sheet.wall, bent, seating),
    is_within_allowance,
    debrief: nearest.map(it => Debrief {
      fault: debrief.first_fault(pipe, it.pipe),
      repair: it,
      remedy: remedy.of(sheet.wall, pipe, it.pipe),
      is_turned_round: it.seating.red_side() != seating.red_side(),
    }),
  }
}

// How the pipe is shown on the wall. `fit` is a way that it reaches and clears, if there's one.
fn hold(wall: Wall, bent: Shape, fit: Seating?, nearest: Repair?) -> Seating {
  claim if fit is some(seating) { result == seating }
  claim every seating: Seating {
    if fit is none and fitting.arrival(wall, bent, seating).reaches() {
      fitting.arrival(wall, bent, result).reaches()
    }
  }

  // A pipe that fits is shown fitting, even if it's over the allowance.
  if fit is some(seating) { return seating }

  // Any other was meant to go as its repair does, and is easiest to compare with it that way.
  meant = nearest?.seating else from_the_left_box
  if fitting.arrival(wall, bent, meant).reaches() { return meant }

  // But it isn't shown missing a box that it can reach. Nobody would hold it through the wall or
  // the floor, so a way that only hits a fixture comes first.
  ways = fitting.ways_to_reach(wall, bent)
  without_fixtures = Wall { ..wall, fixtures: [] }
  ways.first_where(way => fitting.is_clear(without_fixtures, bent, way))
    else ways.first()
    else meant
}

// A failed pipe can only lack a repair if the worked pipe fails too, which it does on none of the
// 800 walls. On such a wall it would be held from the left box, where the worked answers begin.
const from_the_left_box = Seating { end: :red, side: :left, spin: 0 }

fn collisions(wall: Wall, bent: Shape, seating: Seating) -> List<Collision> {
  claim result.is_empty() == fitting.is_clear(wall, bent, seating)

  if fitting.is_clear(wall, bent, seating) { return [] }
  place = fitting.placement(wall, bent, seating)
  wall.obstacles().filter_map(obstacle => {
    Collision { kind: obstacle.kind, distance: try fitting.first_contact(bent, place, obstacle) }
  })
}
