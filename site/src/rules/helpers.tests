import random { Rng }
import ./bender { Bend, End, Lineup, Pull, Roll, Symbol }
import ./dice { WallNumber }
import ./inches { Sixteenths }
import ./jobs { Job }
import ./pipe { Pipe }
import ./wall { Side }

pub const on_star = Lineup { symbol: :star, hook: :far }

pub fn length(text: Str) -> Sixteenths { inches.parse(text) else panic("that isn't a length") }

pub fn bend(mark: Str, pull: Pull, roll: Roll = 0, lineup: Lineup = Lineup {}) -> Bend {
  Bend { mark: length(mark), lineup, roll, pull }
}

pub fn piece(bends: [Bend], cut: Str? = none) -> Pipe {
  var pipe = Pipe.with_bends(bends) else panic("those bends can't be made")
  if cut is some(text) {
    pipe.cut(length(text)) catch _ { panic("that cut can't be made") }
  }

  pipe
}

pub fn any_bend(edit rng: Rng) -> Bend {
  Bend {
    mark: rng.below(inches.stick_length + 1),
    lineup: Lineup { symbol: Symbol.all[rng.below(3)], hook: End.all[rng.below(2)] },
    roll: rng.below(360),
    pull: rng.below(bender.max_pull + 1),
  }
}

// A pipe with up to eight bends of any kind. It's left whole, cut as short as the saw allows, or
// cut anywhere between.
pub fn any_pipe(edit rng: Rng) -> Pipe {
  var pipe = Pipe()
  for _ in 0..rng.below(9) {
    pipe = Pipe.with_bends(pipe.bends + [any_bend(edit rng)]) else continue
  }

  needed = pipe.bends.map(made => max(made.mark, made.end().ceil_div(inches.ticks_per_sixteenth)))
  spare = pipe.length - (needed.max() else 1)
  offcut = match rng.below(4) {
    0 => 0
    1 => spare
    else => rng.below(spare + 1)
  }

  if offcut > 0 {
    pipe.cut(pipe.length - offcut) catch _ { panic("that cut spares the bends") }
  }

  pipe
}

// A job's worked answer as it's bent from the box on this side, with all of its rolls turned.
pub fn worked_answer(job: Job, side: Side, turn: Roll, number: WallNumber = 1) -> List<Bend> {
  worked_pipe = job.sheet(number).worked_pipe
  var bends = copy worked_pipe.bends
  if side == :right {
    bends.reverse()
    for edit made in bends {
      made.mark = worked_pipe.length - made.mark
      made.lineup.hook = if made.lineup.hook == :far { :red } else { :far }
      made.roll = (-made.roll).floor_mod(360)
    }
  }

  for edit made in bends { made.roll = (made.roll + turn) % 360 }
  bends
}
