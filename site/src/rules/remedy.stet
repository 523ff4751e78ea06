// What's to be done with a failed pipe itself, whatever the debrief teaches for next time.
import ./debrief
import ./fitting
import ./inches { Sixteenths }
import ./pipe { Pipe }
import ./repair { Repair }
import ./shape { Shape }
import ./spinning
import ./wall { Wall }

pub type Remedy =
  // More bends, further pulls and a cut can make it into the drawn pipe.
  | rework
  // They can't, but it passes just as it's bent if it's cut to this length.
  | saw(length: Sixteenths)
  | new_stick

pub fn of(wall: Wall, made: Pipe, drawn: Pipe) -> Remedy {
  claim (result == :rework) == not debrief.is_spoiled(made, drawn)

  // When a cut is said to save the pipe, the saw makes that cut, and the pipe then passes.
  claim if result is :saw(length) { sawn(made, length) is not none }
  claim if result is :saw(length) and sawn(made, length) is some(piece) {
    if fitting.passes(wall, piece) returns passes { passes }
  }

  if not debrief.is_spoiled(made, drawn) { return :rework }
  if is_saved_at(wall, made, drawn.length) { return :saw(drawn.length) }
  lengths = repair.spanning_lengths(wall, made).filter(length => is_saved_at(wall, made, length))
  if lengths.is_empty() { :new_stick } else { :saw(lengths[lengths.size / 2]) }
}

fn is_saved_at(wall: Wall, made: Pipe, length: Sixteenths) -> Bool {
  pipe = sawn(made, length) else return false
  seating = spinning.find_seating(wall, Shape(pipe)) else return false
  Repair { pipe, seating }.works_on(wall)
}

// What's left of the pipe, if the saw accepts the cut.
fn sawn(made: Pipe, length: Sixteenths) -> Pipe? {
  claim if result is some(piece) {
    piece.length == length < made.length
      and piece.bends == made.bends
      and every bend in made.bends {
        bend.end() <= inches.to_ticks(length) and bend.mark <= length
      }
  }

  var pipe = copy made
  pipe.cut(length) catch _ { return none }
  pipe
}
