// What's to be done with a failed pipe itself, whatever the debrief teaches for next time.
import ./bender { Bend }
import ./cutting
import ./debrief
import ./fitting
import ./inches { Sixteenths }
import ./pipe { Pipe }
import ./spinning
import ./wall { Wall }

pub type Remedy =
  // More bends, further pulls and a cut can make it into the repaired pipe.
  | rework
  // They can't, but it passes just as it's bent if it's cut to this length.
  | saw(length: Sixteenths)
  | new_stick

pub fn of(wall: Wall, made: Pipe, repaired: Pipe) -> Remedy {
  claim (result == :rework) == not is_spoiled(made, repaired)

  // When a cut is said to save the pipe, the saw makes that cut, and the pipe then passes.
  claim if result is :saw(length) { cutting.sawn(made, length) is not none }
  claim if result is :saw(length) and cutting.sawn(made, length) is some(piece) {
    if fitting.passes(wall, piece) returns passes { passes }
  }

  if not is_spoiled(made, repaired) { return :rework }
  if is_saved_at(wall, made, repaired.length) { return :saw(repaired.length) }
  lengths = cutting.spanning_lengths(wall, made).filter(length => is_saved_at(wall, made, length))
  if lengths.is_empty() { :new_stick } else { :saw(lengths[lengths.size / 2]) }
}

// A pipe that only needs more bends, further pulls or a cut isn't scrap yet.
fn is_spoiled(made: Pipe, repaired: Pipe) -> Bool {
  // Nobody is left to mend a bend in any way but by pulling it further.
  claim if debrief.first_fault(made, repaired).blamed() is some(bend) and not result {
    any wanted in repaired.bends {
      wanted == Bend { ..bend, pull: wanted.pull } and wanted.pull > bend.pull
    }
  }

  repaired.length > made.length
    or made.bends.any(bend => not repaired.bends.any(wanted => can_become(bend, wanted)))
}

fn can_become(bend: Bend, wanted: Bend) -> Bool {
  is_set_alike = wanted == Bend { ..bend, pull: wanted.pull }
  wanted == bend or (is_set_alike and wanted.degrees() > bend.degrees())
}

fn is_saved_at(wall: Wall, made: Pipe, length: Sixteenths) -> Bool {
  piece = cutting.sawn(made, length) else return false
  spinning.passing_seating(wall, piece) is not none
}
