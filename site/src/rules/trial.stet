// What a trial fitting shows: how the pipe was held, what it hit and missed, and why.
import ./debrief { Fault }
import ./fitting { Arrival, Seating }
import ./jobs { Sheet }
import ./pipe { Pipe }
import ./remedy { Remedy }
import ./repair { Repair }
import ./shape { Shape }
import ./wall { Kind, Wall }

// `distance` is in inches from the red end.
pub data Collision { kind: Kind, distance: F64 }

// A repair is turned round if its red end is at the other box from the pipe's.
pub data Debrief { fault: Fault, repair: Repair, remedy: Remedy, is_turned_round: Bool }

pub data Trial {
  seating: Seating,
  arrival: Arrival,
  collisions: List<Collision>,
  is_within_allowance: Bool,
  debrief: Debrief?,
}

pub fn Trial.passes(self) -> Bool {
  @arrival.reaches() and @collisions.is_empty() and @is_within_allowance
}

pub fn run(sheet: Sheet, pipe: Pipe) -> Trial {
  // The three checks that are shown are all met just when some way of holding the pipe passes.
  claim result.passes() == fitting.passes(sheet.wall, pipe)

  // Each check is true of the pipe that was made, held the way that it's shown.
  claim result.arrival.reaches()
    == fitting.arrival(sheet.wall, Shape(pipe), result.seating).reaches()
  claim result.collisions.is_empty() == fitting.is_clear(sheet.wall, Shape(pipe), result.seating)
  claim result.is_within_allowance == (pipe.total_degrees() <= sheet.wall.allowance)

  // Nobody is told of a miss if any way of holding the pipe reaches both boxes.
  claim every seating: Seating {
    if fitting.arrival(sheet.wall, Shape(pipe), seating).reaches() { result.arrival.reaches() }
  }

  // Nobody is blamed for a good pipe, or told to make one that wouldn't pass.
  claim if result.debrief is some(found) {
    not result.passes() and found.repair.works_on(sheet.wall)
  }

  claim if result.debrief is some(found) {
    found.fault == debrief.first_fault(pipe, found.repair.pipe)
      and found.remedy == remedy.of(sheet.wall, pipe, found.repair.pipe)
  }

  // Every failed pipe gets a debrief, on a job whose worked answer passes.
  claim if fitting.passes(sheet.wall, sheet.worked_pipe) {
    result.passes() or result.debrief is not none
  }

  bent = Shape(pipe)
  fitted = fitting.tidiest_seating(sheet.wall, bent)
  is_within_allowance = pipe.total_degrees() <= sheet.wall.allowance
  nearest = if fitted is not none and is_within_allowance {
    none
  } else {
    repair.nearest(sheet, pipe)
  }

  meant = nearest?.seating else Seating { end: :red, side: :left, spin: 0 }
  seating = fitted else hold(sheet.wall, bent, meant)
  Trial {
    seating,
    arrival: fitting.arrival(sheet.wall, bent, seating),
    collisions: collisions(sheet.wall, bent, seating),
    is_within_allowance,
    debrief: nearest.map(it => Debrief {
      fault: debrief.first_fault(pipe, it.pipe),
      repair: it,
      remedy: remedy.of(sheet.wall, pipe, it.pipe),
      is_turned_round: it.seating.red_side() != seating.red_side(),
    }),
  }
}

// A pipe that doesn't fit is held as its repair would be, which is how it was meant to go, unless
// it would then miss a box that it can reach.
fn hold(wall: Wall, bent: Shape, meant: Seating) -> Seating {
  claim every seating: Seating {
    if fitting.arrival(wall, bent, seating).reaches() {
      fitting.arrival(wall, bent, result).reaches()
    }
  }

  if fitting.arrival(wall, bent, meant).reaches() { return meant }
  ways = fitting.ways_to_reach(wall, bent)
  bare = Wall { ..wall, fixtures: [] }
  ways.first_where(way => fitting.is_clear(bare, bent, way)) else ways.first() else meant
}

fn collisions(wall: Wall, bent: Shape, seating: Seating) -> List<Collision> {
  claim result.is_empty() == fitting.is_clear(wall, bent, seating)

  if fitting.is_clear(wall, bent, seating) { return [] }
  place = fitting.placement(wall, bent, seating)
  wall.obstacles().filter_map(obstacle => {
    Collision { kind: obstacle.kind, distance: try fitting.first_contact(bent, place, obstacle) }
  })
}
