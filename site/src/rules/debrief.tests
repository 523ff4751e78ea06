// Which mark or bend a failed pipe is blamed on.
import ./advice
import ./bender { End, Lineup, Roll, Symbol }
import ./dice { WallNumber }
import ./fitting
import ./helpers { bend, length, on_star, piece, worked_answer }
import ./jobs { Job }
import ./repair { repaired_pipe }
import ./trial
import ./wall { Side }

// The debrief's headline, and its repaired pipe.
fn told(job: Job, pipe: Pipe) -> (Text, Pipe) {
  found = trial.run(job.sheet(1), pipe).debrief else panic("there's no debrief")
  (inches.plain(advice.of(found, pipe).headline), found.repair.pipe)
}

fn fault_in(job: Job, pipe: Pipe) -> Fault { first_fault(pipe, repaired_pipe(job, pipe)) }

fn worked_pipe(job: Job) -> Pipe { job.sheet(1).worked_pipe }

// The length.

test "good bends on the wrong length blame the cut" {
  expect fault_in(:stub, piece([bend("7 3/8", 93)], cut: each("44", "100"))) == :cut(length("46"))
}

test "any worked answer that's cut wrong is told just that" (
  job: Job,
  side: Side,
  turn: Roll,
  cut: Sixteenths,
) {
  var made = piece(worked_answer(job, side, turn))
  made.cut(cut) catch _ {}
  expect fitting.passes(job.sheet(1).wall, made) or fault_in(job, made) is :cut(_)
}

// One slip in a worked answer.

test "forgetting the take-up blames the mark, from whichever box it was measured" {
  (marked, wanted) = each(("12 3/8", "7 3/8"), ("36 3/8", "31 3/8"))
  expect fault_in(:stub, piece([bend(marked, 93)]))
    == :wrong(:mark, bend(marked, 93), bend(wanted, 93))
}

test "a back-to-back with its take-up forgotten is blamed on mark 1" {
  made = piece([bend("16 3/8", 93), bend("54 7/16", 93, lineup: on_star)], cut: "64")
  expect told(:back_to_back, made)
    == (`Mark 1 is 5" too far from the red end.`, worked_pipe(:back_to_back))
}

test "a home run with its last mark too far along is blamed on mark 5" {
  var bends = worked_pipe(:home_run).bends
  bends[4].mark = length("69 9/16")
  expect told(:home_run, piece(bends, cut: "77 1/8"))
    == (`Mark 5 is 2" too far from the red end.`, worked_pipe(:home_run))
}

test "a saddle with its center mark too far along is blamed on mark 2" {
  var bends = worked_pipe(:saddle).bends
  bends[1].mark = length("26 9/16")
  expect told(:saddle, piece(bends, cut: "55 1/8"))
    == (`Mark 2 is 2" too far from the red end.`, worked_pipe(:saddle))
}

test "a mark that slipped past the next bend is blamed, and not the bend that it passed" {
  var bends = worked_pipe(:saddle).bends
  bends[1].mark = length("36 9/16")
  expect told(:saddle, piece(bends, cut: "55 1/8"))
    == (`Mark 3 is 12" too far from the red end.`, worked_pipe(:saddle))
}

test "the arrow in place of the star blames the lineup" {
  expect told(:back_to_back, piece([bend("11 3/8", 93), bend("54 7/16", 93)])).0
    == "Mark 2 was lined up wrong."
}

test "a home run with its first hook to the far end is blamed on that lineup" {
  var bends = worked_pipe(:home_run).bends
  bends[0].lineup.hook = :far
  expect told(:home_run, piece(bends, cut: "77 1/8"))
    == ("Mark 1 was lined up wrong.", worked_pipe(:home_run))
}

test "a home run with one bend rolled wrong is blamed on that roll" {
  (i, roll) = each((1, 90), (2, 95), (0, 10))
  var bends = worked_pipe(:home_run).bends
  bends[i].roll = roll
  expect told(:home_run, piece(bends, cut: "77 1/8"))
    == ("Bend {i + 1} is rolled wrong.", worked_pipe(:home_run))
}

test "forgetting the springback blames the pull" {
  made = bend("7 3/8", 90)
  expect fault_in(:stub, piece([made], cut: "46")) == :wrong(:angle, made, bend("7 3/8", 93))
}

test "a bad pull planted in any bend of any job is traced to that bend" {
  job = each(Job.all)
  var bends = job.sheet(1).worked_pipe.bends
  i = each(0..bends.size)

  // A saddle that is pulled too little can bow away from the wall and still pass.
  bends[i].pull += if bends[i].degrees() == 90 { -12 } else { 12 }
  expect fault_in(job, piece(bends)) is :wrong(:angle, blamed, _) and blamed == bends[i]
}

// Plants one slip in a worked answer, by taking that part of bend `i` from `stray`. The pipe is
// left whole if the saw refuses the cut.
fn expect_traced(
  job: Job,
  answer: [Bend],
  i: Int,
  slip: Slip,
  stray: Bend,
  cut: Sixteenths,
  number: WallNumber = 1,
) {
  var bends: List<Bend> = answer
  match slip {
    :mark => bends[i].mark = stray.mark
    :lineup => bends[i].lineup = stray.lineup
    :roll => bends[i].roll = stray.roll
    :angle => bends[i].pull = stray.pull
  }

  // A stub with the other box's mark is also that box's answer with its hook the other way. Only
  // one of the two can be named, and it's the lineup.
  is_mirrored =
    job == :stub and bends[0].mark == job.sheet(number).worked_pipe.length - answer[0].mark
  expected = if is_mirrored { Slip.lineup } else { slip }

  // If there are only two bends, turning either one gives the same shape, and the later is named.
  culprit = bends[if slip == :roll and bends.size == 2 { 1 } else { i }]

  var made = Pipe.with_bends(bends) else return
  made.cut(cut) catch _ {}
  repaired = repaired_pipe(job, made, number: number)

  // A slip that's slight enough leaves nothing to mend but the length.
  if repaired.bends == made.bends { return }
  expect first_fault(made, repaired) is :wrong(named, blamed, _)
    and (named, blamed) == (expected, culprit)
  expect repaired.bends.size == bends.size
  expect bends.filter(other => not repaired.bends.has(other)) == [culprit]
}

test "any one mark, lineup, roll or pull that's off a worked answer is named, and mended alone" (
  number: WallNumber,
  turn: Roll,
  stray: Bend,
  cut: Sixteenths,
) {
  for job in Job.all {
    for side in Side.all {
      answer = worked_answer(job, side, turn, number: number)
      for i in 0..answer.size {
        for slip in Slip.all {
          expect_traced(job, answer, i, slip, stray, cut, number: number)
        }
      }
    }
  }
}

test "each near miss of a worked answer, and each other lineup, is named and mended alone" {
  job = each(Job.all)
  answer = worked_answer(job, each(Side.all), 35)
  cut = job.sheet(1).worked_pipe.length
  for i, right in answer {
    for error in [-80, -32, -16, 16, 32, 80] {
      expect_traced(job, answer, i, :mark, Bend { ..right, mark: right.mark + error }, cut)
    }

    for error in [-11, -3, -1, 1, 3, 7] {
      expect_traced(job, answer, i, :angle, Bend { ..right, pull: right.pull + error }, cut)
    }

    for error in [5, 10, 90, 180, 270, 355] {
      expect_traced(job, answer, i, :roll, Bend { ..right, roll: (right.roll + error) % 360 }, cut)
    }

    for symbol in Symbol.all {
      for hook in End.all {
        expect_traced(
          job,
          answer,
          i,
          :lineup,
          Bend { ..right, lineup: Lineup { symbol, hook } },
          cut,
        )
      }
    }
  }
}

// Several slips, or a route of one's own.

test "of two mistakes, the first is named" {
  expect told(:kick, piece([bend("18 3/8", 93), bend("30", 31, roll: 270)])).0
    == `Mark 1 is 5" too far from the red end.`
  expect told(:kick, piece([bend("13 3/8", 80), bend("24 13/16", 31, roll: 270)])).0
    == "Bend 1 is 13° under."
}

test "a back-to-back with its springback forgotten is blamed on bend 1, and both pulls are mended" {
  made = piece([bend("11 3/8", 90), bend("54 7/16", 90, lineup: on_star)], cut: "64")
  expect told(:back_to_back, made) == ("Bend 1 is 3° under.", worked_pipe(:back_to_back))
}

test "a taller back-to-back with one short pull keeps its own marks and length" {
  second = bend("56 3/16", 93, lineup: on_star)
  expect told(:back_to_back, piece([bend("13 3/8", 90), second], cut: "68"))
    == ("Bend 1 is 3° under.", piece([bend("13 3/8", 93), second], cut: "68"))
}

test "an offset whose first mark would do is blamed on its second" {
  expect told(:offset, piece([bend("10", 31), bend("19", 31, roll: 180)])).0
    == `Mark 2 is 2 15/16" too close to the red end.`
}

test "an offset that starts too late is blamed on its first mark" {
  expect told(:offset, piece([bend("18", 31), bend("30", 31, roll: 180)])).0
    == `Mark 1 is 9" too far from the red end.`
}

test "an offset of 45s isn't blamed for differing from the worked pipe's 30s" {
  made = piece([bend("10", 47), bend("22", 47, roll: 180)], cut: each("56 1/4", none))
  (headline, repaired) = told(:offset, made)
  expect headline == `Mark 2 is 3 3/4" too far from the red end.`
  expect repaired.bends == [made.bends[0], Bend { ..made.bends[1], mark: repaired.bends[1].mark }]
  expect told(:offset, piece([bend("10", 47), bend("18 1/2", 47, roll: 150)])).0
    == "Bend 2 is rolled wrong."
}

// Bends too many or too few.

test "a bend too many or too few is named" {
  stray = bend("30", 20)
  expect fault_in(:stub, piece([bend("7 3/8", 93), stray])) == :extra(stray)
  expect fault_in(:offset, piece([bend("7", 31, roll: 90)])) == :missing(bend("19", 31, roll: 270))
  expect fault_in(:stub, Pipe()) == :missing(bend("7 3/8", 93))
}

test "a stray bend isn't told to move onto a good one" {
  made = piece([bend("2", 20), bend("7 3/8", 93), bend("30", 20)], cut: "46")
  expect told(:stub, made) == ("Bend 1 shouldn't be there.", worked_pipe(:stub))
}

test "a stray bend isn't told to move onto one that's only pulled short" {
  made = piece([bend("2", 20, roll: 90), bend("7 3/8", 85)], cut: "46")
  expect told(:stub, made).0 == "Bend 1 shouldn't be there."
}

test "a bend that's left out of the middle is missing, and the good one after it isn't blamed" {
  made = piece([bend("14", 31), bend("36", 31, roll: 180), bend("44", 31)], cut: "62")
  expect told(:wide_saddle, made) == ("A bend is missing.", worked_pipe(:wide_saddle))
}

test "a bend that's left out is still missing when the one after it is wrong" {
  (mark, pull) = each(("36", 20), ("39", 31))
  made = piece([bend("14", 31), bend(mark, pull, roll: 180), bend("44", 31)], cut: "62")
  expect told(:wide_saddle, made).0 == "A bend is missing."
}

// The job's sheet has the center bent first, and then the mark that's nearer the red end.
test "a saddle that's tried partway through its worked answer only has bends missing" {
  bends = worked_pipe(:saddle).bends
  made = each(piece([bends[1]]), piece([bends[1], bends[0]]))
  (headline, repaired) = told(:saddle, made)
  expect headline == "A bend is missing."
  expect repaired.bends == bends
}

test "the first half of an offset of 45s isn't blamed for differing from the worked pipe's 30" {
  (headline, repaired) = told(:offset, piece([bend("10", 47)]))
  expect headline == "A bend is missing."
  expect repaired.bends.map(it => it.pull) == [47, 47]
}

// Stops partway through a good route, at each point of each order that it could be bent in.
fn expect_only_missing(job: Job, route: [Bend], cut: Sixteenths, number: WallNumber = 1) {
  var stages: List<List<Bend>> = [[]]
  for next in route { stages += stages.map(done => done + [next]) }
  for done in stages.filter(it => it.size < route.size) {
    var made = piece(done)
    made.cut(cut) catch _ {}
    repaired = repaired_pipe(job, made, number: number)
    expect done.filter(good => not repaired.bends.has(good)) == []

    // The home run's 90s, with just one outer bend of its saddle, make a route of their own.
    if repaired.bends == made.bends {
      expect fitting.passes(job.sheet(number).wall, repaired)
    } else {
      expect first_fault(made, repaired) is :missing(_)
    }
  }
}

test "any part of a worked answer only has bends missing" (
  job: Job,
  number: WallNumber,
  side: Side,
  turn: Roll,
  cut: Sixteenths,
) {
  set_time_limit(120s)
  expect_only_missing(job, worked_answer(job, side, turn, number: number), cut, number: number)
}

test "any part of a route that's slid along the pipe only has bends missing" {
  job = each(Job.offset, Job.back_to_back, Job.saddle, Job.wide_saddle, Job.home_run)
  slide = each(-7, 1, 7)
  route = worked_answer(job, each(Side.all), 35).map(it => Bend { ..it, mark: it.mark + slide })
  expect fault_in(job, piece(route)) is :cut(_)
  expect_only_missing(job, route, 0)
}

test "either half of an offset at any angle only has the other missing" {
  degrees = each(18..=50)
  first = bend("3", bender.pull_for(degrees), roll: 270)
  spacing = inches.to_sixteenths(6.0 / F64(degrees).to_radians().sin())
  route = [first, Bend { ..first, mark: first.mark + spacing, roll: 90 }]
  expect fault_in(:offset, piece(route)) is :cut(_)
  expect_only_missing(:offset, route, 0)
}
