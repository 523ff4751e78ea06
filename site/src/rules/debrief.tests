import random
import ./bender { End, Lineup, Roll, Symbol }
import ./dice { WallNumber }
import ./fitting
import ./flawed { own_route }
import ./helpers { bend, length, piece, worked_answer }
import ./jobs { Job }
import ./wall { Side }
import ./repair
import ./remedy

fn repair_of(job: Job, pipe: Pipe, number: WallNumber = 1) -> Pipe {
  (repair.nearest(job.sheet(number), pipe) else panic("there's no repair")).pipe
}

fn fault_in(job: Job, pipe: Pipe) -> Fault { first_fault(pipe, repair_of(job, pipe)) }

// What went wrong, and at which mark.
fn blame(job: Job, pipe: Pipe) -> (Slip, Int)? {
  :wrong(slip, made, _) = fault_in(job, pipe) else return none
  (slip, pipe.number_of(made.mark))
}

test "good bends on the wrong length blame the cut" {
  expect fault_in(:stub, piece([bend("7 3/8", 93)], cut: each("44", "100"))) == :cut(length("46"))
}

test "any worked answer that's cut wrong is told just that" (
  job: Job,
  side: Side,
  turn: Roll,
  cut: Sixteenths,
) {
  var made = piece(worked_answer(job, side, turn))
  made.cut(cut) catch _ {}
  expect fitting.passes(job.sheet(1).wall, made) or fault_in(job, made) is :cut(_)
}

test "forgetting the take-up blames the mark, from whichever box it was measured" {
  (marked, wanted) = each(("12 3/8", "7 3/8"), ("36 3/8", "31 3/8"))
  expect fault_in(:stub, piece([bend(marked, 93)]))
    == :wrong(:mark, bend(marked, 93), bend(wanted, 93))
}

test "forgetting the springback blames the pull" {
  made = bend("7 3/8", 90)
  expect fault_in(:stub, piece([made], cut: "46")) == :wrong(:angle, made, bend("7 3/8", 93))
}

test "an offset whose first mark would do is blamed on its second" {
  expect blame(:offset, piece([bend("10", 31), bend("19", 31, roll: 180)])) == (:mark, 2)
}

test "an offset that starts too late is blamed on its first mark" {
  expect blame(:offset, piece([bend("18", 31), bend("30", 31, roll: 180)])) == (:mark, 1)
}

test "an offset of 45s isn't blamed for differing from the worked pipe's 30s" {
  expect blame(:offset, piece([bend("10", 47), bend("22", 47, roll: 180)])) == (:mark, 2)
  expect blame(:offset, piece([bend("10", 47), bend("18 1/2", 47, roll: 150)])) == (:roll, 2)
}

test "the arrow in place of the star blames the lineup" {
  expect blame(:back_to_back, piece([bend("11 3/8", 93), bend("54 7/16", 93)])) == (:lineup, 2)
}

test "of two mistakes, the first is named" {
  expect blame(:kick, piece([bend("18 3/8", 93), bend("30", 31, roll: 270)])) == (:mark, 1)
  expect blame(:kick, piece([bend("13 3/8", 80), bend("24 13/16", 31, roll: 270)])) == (:angle, 1)
}

test "a bend too many or too few is named" {
  stray = bend("30", 20)
  expect fault_in(:stub, piece([bend("7 3/8", 93), stray])) == :extra(stray)
  expect fault_in(:offset, piece([bend("7", 31, roll: 90)])) == :missing(bend("19", 31, roll: 270))
  expect fault_in(:stub, Pipe()) == :missing(bend("7 3/8", 93))
}

test "a missing bend spoils a pipe only if a later bend is wrong too" {
  repaired = Job.wide_saddle.sheet(1).worked_pipe
  (last, spoils) = each(("44", false), ("45", true))
  made = piece([bend("14", 31), bend("36", 31, roll: 180), bend(last, 31)], cut: "62")
  expect first_fault(made, repaired) == :missing(bend("22", 31, roll: 180))
  expect remedy.is_spoiled(made, repaired) == spoils
}

test "a bad pull planted in any bend of any job is traced to that bend" {
  job = each(Job.all)
  var bends = job.sheet(1).worked_pipe.bends
  i = each(0..bends.size)

  // A saddle that is pulled too little can bow away from the wall and still pass.
  bends[i].pull += if bends[i].degrees() == 90 { -12 } else { 12 }
  expect blame(job, piece(bends)) == (:angle, i + 1)
}

test "whatever is bent, there's a repair that passes" (job: Job, bends: List<Bend>) {
  var pipe = Pipe()
  for made in bends[..min(bends.size, 6)] {
    pipe = Pipe.with_bends(pipe.bends + [made]) else continue
  }

  found = repair.nearest(job.sheet(1), pipe) else panic("there's no repair")
  expect fitting.passes(job.sheet(1).wall, found.pipe)
}

test "the roll that's asked for is one that the bench can be set to" {
  made = piece([bend("13 3/8", 91), bend("24 13/16", 31, roll: 45)])
  expect fault_in(:kick, made) is :wrong(:roll, _, wanted) and wanted.roll % bender.roll_step == 0
}

// Plants one slip in a worked answer, by taking that part of bend `i` from `stray`. The pipe is
// left whole if the saw refuses the cut.
fn expect_traced(
  job: Job,
  answer: [Bend],
  i: Int,
  slip: Slip,
  stray: Bend,
  cut: Sixteenths,
  number: WallNumber = 1,
) {
  var bends: List<Bend> = answer
  match slip {
    :mark => bends[i].mark = stray.mark
    :lineup => bends[i].lineup = stray.lineup
    :roll => bends[i].roll = stray.roll
    :angle => bends[i].pull = stray.pull
  }

  // A stub with the other box's mark is also that box's answer with its hook the other way. Only
  // one of the two can be named, and it's the lineup.
  is_mirrored =
    job == :stub and bends[0].mark == job.sheet(number).worked_pipe.length - answer[0].mark
  expected = if is_mirrored { Slip.lineup } else { slip }

  // If there are only two bends, turning either one gives the same shape, and the later is named.
  culprit = bends[if slip == :roll and bends.size == 2 { 1 } else { i }]

  var made = Pipe.with_bends(bends) else return
  made.cut(cut) catch _ {}
  repaired = repair_of(job, made, number: number)

  // A slip that's slight enough leaves nothing to mend but the length.
  if repaired.bends == made.bends { return }
  expect first_fault(made, repaired) is :wrong(named, blamed, _)
    and (named, blamed) == (expected, culprit)
  expect repaired.bends.size == bends.size
  expect bends.filter(other => not repaired.bends.has(other)) == [culprit]
}

test "any one mark, lineup, roll or pull that's off a worked answer is named, and mended alone" (
  number: WallNumber,
  turn: Roll,
  stray: Bend,
  cut: Sixteenths,
) {
  for job in Job.all {
    for side in Side.all {
      answer = worked_answer(job, side, turn, number: number)
      for i in 0..answer.size {
        for slip in Slip.all {
          expect_traced(job, answer, i, slip, stray, cut, number: number)
        }
      }
    }
  }
}

test "each near miss of a worked answer, and each other lineup, is named and mended alone" {
  job = each(Job.all)
  answer = worked_answer(job, each(Side.all), 35)
  cut = job.sheet(1).worked_pipe.length
  for i, right in answer {
    for error in [-80, -32, -16, 16, 32, 80] {
      expect_traced(job, answer, i, :mark, Bend { ..right, mark: right.mark + error }, cut)
    }

    for error in [-11, -3, -1, 1, 3, 7] {
      expect_traced(job, answer, i, :angle, Bend { ..right, pull: right.pull + error }, cut)
    }

    for error in [5, 10, 90, 180, 270, 355] {
      expect_traced(job, answer, i, :roll, Bend { ..right, roll: (right.roll + error) % 360 }, cut)
    }

    for symbol in Symbol.all {
      for hook in End.all {
        expect_traced(
          job,
          answer,
          i,
          :lineup,
          Bend { ..right, lineup: Lineup { symbol, hook } },
          cut,
        )
      }
    }
  }
}

// Misjudges the pulls of a route of its own by up to 10°, in a few ways.
fn expect_angles_put_back(job: Job, number: WallNumber, seed: u64, cut: Sixteenths) {
  var wandering = random.new(seed), rng = random.new(seed)
  route = own_route(edit wandering, job, number)
  for _ in 0..4 {
    var bends = copy route.bends
    for edit pulled in bends {
      if rng.below(3) > 0 {
        pulled.pull = bender.pull_for(min(pulled.degrees() + rng.below(21) - 10, 97))
      }
    }

    var made = Pipe.with_bends(bends) else continue
    made.cut(cut) catch _ {}
    repaired = repair_of(job, made, number: number)
    if repaired.bends == made.bends { continue }
    expect repaired.bends == route.bends
    first = bends.find_where(pulled => not route.bends.has(pulled)) else panic("one has changed")
    expect first_fault(made, repaired) == :wrong(:angle, bends[first], route.bends[first])
  }
}

test "angles within 10° of the worked answer's are put back to it, if the pipe then passes" (
  job: Job,
  number: WallNumber,
  seed: u64,
  cut: Sixteenths,
) {
  set_time_limit(120s)
  expect_angles_put_back(job, number, seed, cut)
}

// This offset passes, but not at the length and spin that aiming it gives.
test "angles are put back on a route that only just fits" {
  expect_angles_put_back(:offset, 1, 0, 0)
}

// Stops partway through a good route, at each point of each order that it could be bent in.
fn expect_only_missing(job: Job, route: [Bend], cut: Sixteenths, number: WallNumber = 1) {
  var stages: List<List<Bend>> = [[]]
  for next in route { stages += stages.map(done => done + [next]) }
  for done in stages.filter(it => it.size < route.size) {
    var made = piece(done)
    made.cut(cut) catch _ {}
    repaired = repair_of(job, made, number: number)
    expect done.filter(good => not repaired.bends.has(good)) == []

    // The home run's 90s, with just one outer bend of its saddle, make a route of their own.
    if repaired.bends == made.bends {
      expect fitting.passes(job.sheet(number).wall, repaired)
    } else {
      expect first_fault(made, repaired) is :missing(_)
    }
  }
}

test "any part of a worked answer only has bends missing" (
  job: Job,
  number: WallNumber,
  side: Side,
  turn: Roll,
  cut: Sixteenths,
) {
  set_time_limit(120s)
  expect_only_missing(job, worked_answer(job, side, turn, number: number), cut, number: number)
}

test "any part of a route that's slid along the pipe only has bends missing" {
  job = each(Job.offset, Job.back_to_back, Job.saddle, Job.wide_saddle, Job.home_run)
  slide = each(-7, 1, 7)
  route = worked_answer(job, each(Side.all), 35).map(it => Bend { ..it, mark: it.mark + slide })
  expect fault_in(job, piece(route)) is :cut(_)
  expect_only_missing(job, route, 0)
}

test "either half of an offset at any angle only has the other missing" {
  degrees = each(18..=50)
  first = bend("3", bender.pull_for(degrees), roll: 270)
  spacing = inches.to_sixteenths(6.0 / F64(degrees).to_radians().sin())
  route = [first, Bend { ..first, mark: first.mark + spacing, roll: 90 }]
  expect fault_in(:offset, piece(route)) is :cut(_)
  expect_only_missing(:offset, route, 0)
}
