// How the pipe is set in the bender.
import ../rules/bender { Bend, Lineup, Pull, Roll }
import ../rules/inches { Sixteenths }
import ./workshop

// The chosen mark, and the lineup and roll for the next bend, on the pipe that was in hand then.
data Setting { pickup: Int, chosen: Sixteenths? = none, lineup: Lineup = Lineup {}, roll: Roll = 0 }

var last_set = Setting { pickup: 0 }

// The bender is set back whenever a pipe is picked up.
live setting = if @last_set.pickup == workshop.pickups {
  @last_set
} else {
  Setting { pickup: workshop.pickups }
}

// The chosen mark may since have been erased, cut off or undone.
pub live mark = if @setting.chosen is some(at) and workshop.pipe.marks.has(at) { at } else { none }

// Once a bend has been started, the pipe only goes back in the bender the same way.
pub live begun = if @mark is some(at) { workshop.pipe.bend_at(at) } else { none }
pub live lineup = @begun?.lineup else @setting.lineup
pub live roll = @begun?.roll else @setting.roll

pub fn line_up(wanted: Lineup) { @last_set = Setting { ..@setting, lineup: wanted } }

pub fn roll_to(wanted: Roll) { @last_set = Setting { ..@setting, roll: wanted } }

pub fn pull_to(pull: Pull) -> ignorable Bool {
  at = @mark else return false
  bend = Bend { mark: at, lineup: @lineup, roll: @roll, pull }
  workshop.work(pipe => pipe.bend(bend))
}

pub fn choose(at: Sixteenths?) { @last_set = Setting { ..@setting, chosen: at } }

// Pencils a mark, and slides the bender to it.
pub fn pencil(at: Sixteenths) -> ignorable Bool {
  is_marked = workshop.work(pipe => pipe.add_mark(at))
  if is_marked { choose(at) }
  is_marked
}
