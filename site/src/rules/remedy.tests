import random
import ./dice { WallNumber }
import ./flawed { roughly_bent }
import ./helpers { bend, length, piece }
import ./jobs { Job }
import ./model
import ./trial { Debrief }

// Works on a pipe at the bench until it's the repaired one, if the bench allows that.
pub fn reworked(take pipe: Pipe, repaired: Pipe) -> Pipe? {
  for wanted in repaired.bends {
    if pipe.bends.has(wanted) { continue }
    if not pipe.marks.has(wanted.mark) {
      pipe.add_mark(wanted.mark) catch _ { return none }
    }

    pipe.bend(wanted) catch _ { return none }
  }

  if pipe.length != repaired.length {
    pipe.cut(repaired.length) catch _ { return none }
  }

  if pipe.bends == repaired.bends { pipe } else { none }
}

// Every length that the saw accepts and the fitting passes, from the shortest. However a pipe is
// held, it can't reach if its ends are over an inch too near or too far apart for the knockouts.
fn saving_cuts(job_wall: Wall, made: Pipe) -> List<Int> {
  span = (job_wall.left.knockout - job_wall.right.knockout).length()
  var lengths = List<Int>()
  for kept, point in model.walk(made, :red).points {
    if (point.length() - span).abs() > 1.0 { continue }
    var sawn = copy made
    sawn.cut(kept) catch _ { continue }
    if fitting.passes(job_wall, sawn) { lengths.push(kept) }
  }

  lengths
}

// A pipe that can't be made into the repaired one is told of the repaired length if that saves it,
// or else of the middle one that does. It's scrap only if there's none.
pub fn expect_right_remedy(job_wall: Wall, made: Pipe, found: Debrief) {
  repaired = found.repair.pipe
  can_rework = reworked(made, repaired) is not none
  expect (found.remedy == :rework) == can_rework and is_spoiled(made, repaired) != can_rework
  if can_rework { return }
  lengths = saving_cuts(job_wall, made)
  expect (found.remedy == :new_stick) == lengths.is_empty()
  :saw(told) = found.remedy else return
  (shorter, longer) = (lengths.count(it => it < told), lengths.count(it => it > told))
  expect lengths.has(told)
  expect if lengths.has(repaired.length) {
    told == repaired.length
  } else {
    shorter - longer is 0 | 1
  }
}

test "no pipe that a cut alone would save is offered a new stick" (
  job: Job,
  number: WallNumber,
  seed: u64,
) {
  set_time_limit(120s)
  var rng = random.new(seed)
  sheet = job.sheet(number)
  for _ in 0..2 {
    made = roughly_bent(edit rng, job, number)
    expect_right_remedy(sheet.wall, made, trial.run(sheet, made).debrief else continue)
  }
}

test "a stub that's cut too short to be pulled further is kept if a cut scrapes it in" {
  made = piece([bend("7 3/8", 88)], cut: "45 1/2")
  found = trial.run(Job.stub.sheet(1), made).debrief else panic("there's no debrief")
  expect found.repair.pipe.length > made.length and found.remedy is :saw(_)
  expect_right_remedy(Job.stub.sheet(1).wall, made, found)
}

test "a stub that's 3° over passes at 14 lengths, and not at the repaired one" {
  expect saving_cuts(Job.stub.sheet(1).wall, piece([bend("7 3/8", 96)]))
    == List.filled_by(14, i => length("46 1/4") + i)
}

test "a missing bend spoils a pipe only if a later bend is wrong too" {
  repaired = Job.wide_saddle.sheet(1).worked_pipe
  (last, spoils) = each(("44", false), ("45", true))
  made = piece([bend("14", 31), bend("36", 31, roll: 180), bend(last, 31)], cut: "62")
  expect debrief.first_fault(made, repaired) == :missing(bend("22", 31, roll: 180))
  expect is_spoiled(made, repaired) == spoils
}
