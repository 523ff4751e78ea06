// Ways to try a pipe's bends at another length.
import ./fitting
import ./inches { Sixteenths }
import ./pipe { Pipe }
import ./shape { Shape }
import ./wall { Wall }

// What's left of this very pipe, if the saw accepts the cut. It's always shorter.
pub fn sawn(made: Pipe, length: Sixteenths) -> Pipe? {
  claim if result is some(piece) {
    piece.length == length < made.length
      and piece.bends == made.bends
      and every bend in made.bends {
        bend.end() <= inches.to_ticks(length) and bend.mark <= length
      }
  }

  var pipe = copy made
  pipe.cut(length) catch _ { return none }
  pipe
}

// The same bends, made again on a whole stick that's then cut to this length. So the result can be
// longer than the pipe that it copies.
pub fn on_new_stick(made: Pipe, length: Int) -> Pipe? {
  stick = try Pipe.with_bends(made.bends)
  if length == stick.length { stick } else { sawn(stick, try Sixteenths.of(length)) }
}

// The lengths, up to the pipe's own, that leave its ends as far apart as the knockouts, give or
// take the gap. It can't reach at any other.
pub fn spanning_lengths(wall: Wall, pipe: Pipe) -> List<Int> {
  span = (wall.right.knockout - wall.left.knockout).length()
  bent = Shape(pipe)
  var lengths = List<Int>()
  for length in 1..=pipe.length {
    end = bent.point_at(inches.from_ticks(inches.to_ticks(length)))
    if (end.length() - span).abs() <= fitting.max_gap { lengths.push(length) }
  }

  lengths
}
