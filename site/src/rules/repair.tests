// That there's always a repaired pipe, and that it can be made. Which slip it undoes shows in
// what's blamed, which is tested in debrief.tests.
import random
import ./debrief
import ./dice { WallNumber }
import ./flawed { botched, near_answer, own_route }
import ./helpers { any_pipe, bend, piece }
import ./inches { Sixteenths }
import ./jobs { Job }
import ./model { lenient }
import ./remedy { expect_right_remedy, reworked }
import ./trial

pub fn repaired_pipe(job: Job, pipe: Pipe, number: WallNumber = 1) -> Pipe {
  (nearest(job.sheet(number), pipe) else panic("there's no repair")).pipe
}

test "whatever is bent, there's a repair that passes" (job: Job, bends: List<Bend>) {
  var pipe = Pipe()
  for made in bends[..min(bends.size, 6)] {
    pipe = Pipe.with_bends(pipe.bends + [made]) else continue
  }

  found = nearest(job.sheet(1), pipe) else panic("there's no repair")
  expect fitting.passes(job.sheet(1).wall, found.pipe)
}

// Aiming only tries a saddle at quarter turns, and the panel makes this one lean between them.
test "a pipe gets a debrief even if aiming can't seat the worked answer" {
  var sheet = Job.saddle.sheet(1)
  sheet.wall.fixtures = [
    wall.block(:duct, (32.5, 33.5), (0.0, 40.0), 1.0),
    wall.block(:panel, (32.5, 33.5), (0.0, 20.5), 8.0),
  ]
  expect trial.run(sheet, Pipe()).debrief?.repair.pipe == sheet.worked_pipe
}

test "the roll that's asked for is one that the bench can be set to" {
  made = piece([bend("13 3/8", 91), bend("24 13/16", 31, roll: 45)])
  expect debrief.first_fault(made, repaired_pipe(:kick, made)) is :wrong(:roll, _, wanted)
    and wanted.roll % bender.roll_step == 0
}

// Misjudges the pulls of a route of its own by up to 10°, in a few ways.
fn expect_angles_put_back(job: Job, number: WallNumber, seed: u64, cut: Sixteenths) {
  var wandering = random.new(seed), rng = random.new(seed)
  route = own_route(edit wandering, job, number)
  for _ in 0..4 {
    var bends = copy route.bends
    for edit pulled in bends {
      if rng.below(3) > 0 {
        pulled.pull = bender.pull_for(min(pulled.degrees() + rng.below(21) - 10, 97))
      }
    }

    var made = Pipe.with_bends(bends) else continue
    made.cut(cut) catch _ {}
    repaired = repaired_pipe(job, made, number: number)
    if repaired.bends == made.bends { continue }
    expect repaired.bends == route.bends
    first = bends.find_where(pulled => not route.bends.has(pulled)) else panic("one has changed")
    expect debrief.first_fault(made, repaired) == :wrong(:angle, bends[first], route.bends[first])
  }
}

test "angles within 10° of the worked answer's are put back to it, if the pipe then passes" (
  job: Job,
  number: WallNumber,
  seed: u64,
  cut: Sixteenths,
) {
  set_time_limit(120s)
  expect_angles_put_back(job, number, seed, cut)
}

// This offset passes, but not at the length and spin that aiming it gives.
test "angles are put back on a route that only just fits" {
  expect_angles_put_back(:offset, 1, 0, 0)
}

// Makes the repaired pipe as the debrief's card says to, which is on a new stick only if need be.
fn follow_debrief(made: Pipe, repaired: Pipe) -> Pipe {
  good_bends = made.bends[..likeness.shared_count(made.bends, repaired.bends)]
  reworked(made, repaired)
    else reworked(piece(good_bends), repaired)
    else panic("the repaired pipe can't be made")
}

fn expect_sound_debrief(sheet: Sheet, made: Pipe) {
  tried = trial.run(sheet, made)
  expect tried.passes() == (tried.debrief is none)
  found = tried.debrief else return
  repaired = found.repair.pipe
  expect model.judge(sheet.wall, follow_debrief(made, repaired), lenient) == :passes
  if made.bends.all(it => it.roll % 5 == 0) { expect repaired.bends.all(it => it.roll % 5 == 0) }

  // Pulls of 35° and 36° keep the same angle, and nobody should hear that they're 0° under.
  if found.fault is :wrong(:angle, pulled, wanted) { expect pulled.degrees() != wanted.degrees() }
  expect found.fault != :cut(made.length)
  expect_right_remedy(sheet.wall, made, found)
}

test "any pipe that fails, cut to any length, gets a debrief that can be followed" (
  job: Job,
  number: WallNumber,
  seed: u64,
) {
  set_time_limit(120s)
  var rng = random.new(seed)
  expect_sound_debrief(job.sheet(number), any_pipe(edit rng))
}

test "a botched or nearly right answer gets a debrief that can be followed" (
  job: Job,
  number: WallNumber,
  seed: u64,
) {
  set_time_limit(120s)
  var rng = random.new(seed)
  expect_sound_debrief(job.sheet(number), botched(edit rng, job, number))
  expect_sound_debrief(job.sheet(number), near_answer(edit rng, job, number: number))
}

test "the least that the saw can leave gets a debrief that can be followed" {
  expect_sound_debrief(
    each(Job.all).sheet(1),
    each(piece([], cut: "1/16"), piece([bend("0", 2)], cut: "1/8")),
  )
}
