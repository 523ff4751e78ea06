// How the pipe is set in the bender.
import ../rules/bender { Bend, Lineup, Pull, Roll }
import ../rules/inches { Sixteenths }
import ./workshop

var chosen: Sixteenths? = none
var next_lineup = Lineup {}
var next_roll: Roll = 0

// The chosen mark may since have been erased, cut off or undone.
pub live mark = if @chosen is some(at) and workshop.pipe.marks.has(at) { @chosen } else { none }

// Once a bend has been started, the pipe only goes back in the bender the same way.
pub live begun = if @mark is some(at) { workshop.pipe.bend_at(at) } else { none }
pub live lineup = @begun?.lineup else @next_lineup
pub live roll = @begun?.roll else @next_roll

pub fn reset() { (@chosen, @next_lineup, @next_roll) = (none, Lineup {}, 0) }

pub fn line_up(wanted: Lineup) { @next_lineup = wanted }

pub fn roll_to(wanted: Roll) { @next_roll = wanted }

pub fn pull_to(pull: Pull) -> ignorable Bool {
  at = @mark else return false
  bend = Bend { mark: at, lineup: @lineup, roll: @roll, pull }
  workshop.work(pipe => pipe.bend(bend))
}

pub fn choose(at: Sixteenths?) { @chosen = at }

// Pencils a mark, and slides the bender to it.
pub fn pencil(at: Sixteenths) -> ignorable Bool {
  is_marked = workshop.work(pipe => pipe.add_mark(at))
  if is_marked { choose(at) }
  is_marked
}
