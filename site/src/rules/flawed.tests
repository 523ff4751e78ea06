// Random pipes that start from a worked answer, since one that's bent freely almost never reaches.
// Each kind strays in its own way, to meet other limits of the fitting and the debrief.
import random { Rng }
import ./bender { Bend, End, Lineup, Symbol }
import ./dice { WallNumber }
import ./fitting
import ./helpers { any_bend, piece, worked_answer }
import ./jobs { Job }
import ./pipe { Pipe }
import ./wall { Side }

// A worked answer that's out by a hair in every mark and the cut, and perhaps a pull or a roll.
pub fn near_answer(edit rng: Rng, job: Job, number: WallNumber = 1) -> Pipe {
  var bends = worked_answer(job, Side.all[rng.below(2)], rng.below(360), number: number)
  slide = if rng.chance(0.3) { rng.between(-64, 64) } else { 0 }
  for edit made in bends {
    made.mark = max(made.mark + slide + rng.between(-2, 2), 0)
    if rng.chance(0.2) { made.pull += rng.between(-3, 3) }
    if rng.chance(0.2) { made.roll = (made.roll + rng.between(-5, 5)).floor_mod(360) }
  }

  // On a few walls, the slide can take a curve off the stick or past the cut.
  var pipe = Pipe.with_bends(bends) else return near_answer(edit rng, job, number: number)
  pipe.cut(job.sheet(number).worked_pipe.length + rng.between(-9, 9)) catch _ {}
  pipe
}

// A worked answer with slight slips in any of its bends. It's left whole, or cut near its length.
pub fn roughly_bent(edit rng: Rng, job: Job, number: WallNumber) -> Pipe {
  var bends = worked_answer(job, Side.all[rng.below(2)], rng.below(72) * 5, number: number)
  count = bends.size
  for edit made in bends {
    if rng.below(count) == 0 { made.pull += rng.between(-2, 4) }
    if rng.chance(0.3) { made.mark += rng.between(-8, 8) }
    if rng.chance(0.1) { made.roll = (made.roll + 5) % 360 }
  }

  var pipe = piece(bends)
  if rng.chance(0.5) {
    pipe.cut(job.sheet(number).worked_pipe.length + rng.between(-8, 24))
  }

  pipe
}

// A worked answer that may well still reach, but by another route. Its inner bends may be slid
// along or face the other way, and its first leg may be longer or shorter.
pub fn rerouted(edit rng: Rng, job: Job, number: WallNumber) -> Pipe {
  var bends = worked_answer(job, Side.all[rng.below(2)], 0, number: number)
  (slide, stretch) = (rng.between(-80, 80), if rng.chance(0.5) { rng.between(-48, 48) } else { 0 })
  is_mirrored = rng.chance(0.3)
  for edit made in bends {
    made.mark = max(made.mark + if made.pull == 93 { stretch } else { stretch + slide }, 48)
    if is_mirrored { made.roll = (360 - made.roll) % 360 }
  }

  var pipe = Pipe.with_bends(bends) else Pipe()
  pipe.cut(job.sheet(number).worked_pipe.length + 2 * stretch) catch _ {}
  pipe
}

// A worked answer with some bends skipped, some that slipped and some strays, cut to any length.
pub fn botched(edit rng: Rng, job: Job, number: WallNumber) -> Pipe {
  var pipe = Pipe()
  for planned in worked_answer(job, Side.all[rng.below(2)], rng.below(72) * 5, number: number) {
    stray = Bend { ..any_bend(edit rng), roll: rng.below(72) * 5 }
    bends: List<Bend> = match rng.below(10) {
      0 | 1 => []
      2 => [planned, stray]
      3 => [Bend { ..planned, mark: planned.mark + rng.between(-48, 48) }]
      4 => [Bend { ..planned, lineup: stray.lineup, pull: stray.pull }]
      5 => [Bend { ..planned, roll: stray.roll }]
      else => [planned]
    }

    pipe = Pipe.with_bends(pipe.bends + bends) else continue
  }

  pipe.cut(rng.below(pipe.length)) catch _ {}
  pipe
}

// A pipe with the worked answer's angles, whose marks, lineups, rolls and length have wandered from
// it for as long as it went on passing. Many end up only just passing.
pub fn own_route(edit rng: Rng, job: Job, number: WallNumber) -> Pipe {
  sheet = job.sheet(number)
  var route = piece(worked_answer(job, Side.all[rng.below(2)], rng.below(360), number: number))
  route.cut(sheet.worked_pipe.length) catch _ { panic("the worked answer can be cut") }
  for _ in 0..24 {
    var bends = copy route.bends
    i = rng.below(bends.size)
    slide = rng.below(33) - 16
    match rng.below(4) {
      0 => for edit made in bends { made.mark = max(made.mark + slide, 0) }
      1 => bends[i].mark = max(bends[i].mark + slide / 2, 0)
      2 => bends[i].roll = (bends[i].roll + slide / 2).floor_mod(360)
      else => bends[i].lineup = Lineup {
        symbol: Symbol.all[rng.below(3)],
        hook: End.all[rng.below(2)],
      }
    }

    var next = Pipe.with_bends(bends) else continue
    next.cut(route.length + rng.below(9) - 4) catch _ { continue }
    if fitting.passes(sheet.wall, next) { route = next }
  }

  route
}
