// A hand bender for half-inch EMT, and where on the pipe it puts a curve.
import json { Json }
import math { pi }
import ./inches { Sixteenths }

// Each degree of a curve uses this many ticks of pipe. That makes the take-up of a 90 five inches,
// which is what's stamped on a real bender.
pub const ticks_per_degree = 811
pub const take_up = 5 * inches.ticks_per_inch

// These two are in inches. The shoe's radius is measured to the middle of the pipe.
pub const shoe_radius = inches.from_ticks(ticks_per_degree) * 180.0 / pi
pub const pipe_radius = 0.353

pub const max_pull = 100

// How far the handle is pulled, in degrees, before the pipe springs back.
pub type Pull = Int where 0 <= it <= max_pull, "Pull from 0° to 100°, in whole degrees."

// How far the pipe is turned in the bender, in degrees clockwise as seen from its red end.
pub type Roll = Int where 0 <= it < 360, "Roll from 0° to 359°, in whole degrees."

// The bench sets a roll in steps of this many degrees, so a debrief mustn't ask for a finer one.
pub const roll_step = 5

// Every length is measured from the red end, and the saw shortens the far end.
pub type End = red | far
pub End is Json

// The symbols cast into the shoe, and how many ticks round it each one is from the start of the
// curve. The notch is at the middle of a 45, and the star shows where the back of a 90 will land.
pub table Symbol | label: Str | offset: Int {
  arrow          | "Arrow"    | 0
  notch          | "Notch"    | ticks_per_degree * 45 / 2
  star           | "Star"     | ticks_per_degree * 90 - take_up
}

pub Symbol is Json

// Which symbol is on the mark, and which end of the pipe the bender's hook faces.
pub data Lineup { symbol: Symbol = :arrow, hook: End = :red }
pub Lineup is Json

pub data Bend { mark: Sixteenths, lineup: Lineup = Lineup {}, roll: Roll = 0, pull: Pull }
pub Bend is Json

// The angle that's left once the pipe has sprung back.
pub fn after_springback(pull: Pull) -> Int {
  claim 0 <= result and pull - 3 <= result <= pull
  claim if pull > 0 { result < pull }
  claim pull - result == match pull {
    0 => 0
    1..=35 => 1
    36..=70 => 2
    else => 3
  }

  pull - (pull + 34) / 35
}

// The shortest pull that leaves this angle.
pub fn pull_for(degrees: Int) -> Pull {
  require 1 <= degrees <= 97
  claim after_springback(result) == degrees

  degrees + (degrees + 33) / 34
}

pub fn Bend.degrees(self) -> Int { after_springback(@pull) }

// The ticks of pipe that the curve uses.
pub fn Bend.length(self) -> Int { @degrees() * ticks_per_degree }

// Where the curve begins, in ticks from the red end. A curve grows away from the hook.
pub fn Bend.start(self) -> Int {
  match @lineup.hook {
    :red => inches.to_ticks(@mark) - @lineup.symbol.offset
    :far => inches.to_ticks(@mark) + @lineup.symbol.offset - @length()
  }
}

pub fn Bend.end(self) -> Int { @start() + @length() }

pub proof fn direction_never_changes_the_angle(bend: Bend, roll: Roll, lineup: Lineup) {
  claim Bend { ..bend, roll, lineup }.degrees() == bend.degrees()
}

pub proof fn pulling_further_never_bends_less(less: Pull, more: Pull) {
  claim if less <= more { after_springback(less) <= after_springback(more) }
}
