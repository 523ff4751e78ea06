import random
import ./advice
import ./bender { Bend, Lineup }
import ./dice { WallNumber }
import ./flawed { botched, near_answer, rerouted, roughly_bent }
import ./helpers { any_pipe, bend, length, piece }
import ./inches
import ./jobs { Job }
import ./model { lenient }
import ./wall { Side }
import ./likeness

const on_star = Lineup { symbol: :star, hook: :far }

// The debrief's headline, and its repaired pipe.
fn told(job: Job, pipe: Pipe) -> (Text, Pipe) {
  found = run(job.sheet(1), pipe).debrief else panic("there's no debrief")
  (advice.of(found, pipe).headline, found.repair.pipe)
}

fn answer(job: Job) -> Pipe { job.sheet(1).worked_pipe }

test "a back-to-back with its take-up forgotten is blamed on mark 1" {
  made = piece([bend("16 3/8", 93), bend("54 7/16", 93, lineup: on_star)], cut: "64")
  expect told(:back_to_back, made)
    == (`Mark 1 is 5" too far from the red end.`, answer(:back_to_back))
}

test "a home run with its first hook to the far end is blamed on that lineup" {
  var bends = answer(:home_run).bends
  bends[0].lineup.hook = :far
  expect told(:home_run, piece(bends, cut: "77 1/8"))
    == ("Mark 1 was lined up wrong.", answer(:home_run))
}

test "a home run with its last mark too far along is blamed on mark 5" {
  var bends = answer(:home_run).bends
  bends[4].mark = length("69 9/16")
  expect told(:home_run, piece(bends, cut: "77 1/8"))
    == (`Mark 5 is 2" too far from the red end.`, answer(:home_run))
}

test "a home run with one bend rolled wrong is blamed on that roll" {
  (i, roll) = each((1, 90), (2, 95), (0, 10))
  var bends = answer(:home_run).bends
  bends[i].roll = roll
  expect told(:home_run, piece(bends, cut: "77 1/8"))
    == ("Bend {i + 1} is rolled wrong.", answer(:home_run))
}

test "a saddle with its center mark too far along is blamed on mark 2" {
  var bends = answer(:saddle).bends
  bends[1].mark = length("26 9/16")
  expect told(:saddle, piece(bends, cut: "55 1/8"))
    == (`Mark 2 is 2" too far from the red end.`, answer(:saddle))
}

test "a mark that slipped past the next bend is blamed, and not the bend that it passed" {
  var bends = answer(:saddle).bends
  bends[1].mark = length("36 9/16")
  expect told(:saddle, piece(bends, cut: "55 1/8"))
    == (`Mark 3 is 12" too far from the red end.`, answer(:saddle))
}

test "an offset of 45s is mended as an offset of 45s" {
  made = piece([bend("10", 47), bend("22", 47, roll: 180)], cut: "56 1/4")
  (headline, repaired) = told(:offset, made)
  expect headline.starts_with("Mark 2 is") and headline.ends_with("too far from the red end.")
  expect repaired.bends == [made.bends[0], Bend { ..made.bends[1], mark: repaired.bends[1].mark }]
}

test "a back-to-back with its springback forgotten is blamed on bend 1, and both pulls are mended" {
  made = piece([bend("11 3/8", 90), bend("54 7/16", 90, lineup: on_star)], cut: "64")
  expect told(:back_to_back, made) == ("Bend 1 is 3° under.", answer(:back_to_back))
}

test "a taller back-to-back with one short pull keeps its own marks and length" {
  second = bend("56 3/16", 93, lineup: on_star)
  expect told(:back_to_back, piece([bend("13 3/8", 90), second], cut: "68"))
    == ("Bend 1 is 3° under.", piece([bend("13 3/8", 93), second], cut: "68"))
}

test "a crooked back-to-back that fits still passes, with no debrief" {
  made = piece([bend("11 3/8", 90), bend("54 7/16", 96, lineup: on_star)], cut: "65 5/8")
  tried = run(Job.back_to_back.sheet(1), made)
  expect tried.passes() and tried.debrief is none
}

test "a bend that's left out of the middle is missing, and the good one after it isn't blamed" {
  made = piece([bend("14", 31), bend("36", 31, roll: 180), bend("44", 31)], cut: "62")
  expect told(:wide_saddle, made) == ("A bend is missing.", answer(:wide_saddle))
}

// The job's sheet has the center bent first, and then the mark that's nearer the red end.
test "a saddle that's tried partway through its worked answer only has bends missing" {
  bends = answer(:saddle).bends
  made = each(piece([bends[1]]), piece([bends[1], bends[0]]))
  (headline, repaired) = told(:saddle, made)
  expect headline == "A bend is missing."
  expect repaired.bends == bends
}

test "the first half of an offset of 45s isn't blamed for differing from the worked pipe's 30" {
  (headline, repaired) = told(:offset, piece([bend("10", 47)]))
  expect headline == "A bend is missing."
  expect repaired.bends.map(it => it.pull) == [47, 47]
}

test "a stray bend isn't told to move onto a good one" {
  made = piece([bend("2", 20), bend("7 3/8", 93), bend("30", 20)], cut: "46")
  expect told(:stub, made) == ("Bend 1 shouldn't be there.", answer(:stub))
}

test "a bend that's left out is still missing when the one after it is wrong" {
  (mark, pull) = each(("36", 20), ("39", 31))
  made = piece([bend("14", 31), bend(mark, pull, roll: 180), bend("44", 31)], cut: "62")
  expect told(:wide_saddle, made).0 == "A bend is missing."
}

test "a stray bend isn't told to move onto one that's only pulled short" {
  made = piece([bend("2", 20, roll: 90), bend("7 3/8", 85)], cut: "46")
  expect told(:stub, made).0 == "Bend 1 shouldn't be there."
}

// Aiming only tries a saddle at quarter turns, and the panel makes this one lean between them.
test "a pipe gets a debrief even if aiming can't seat the worked answer" {
  var sheet = Job.saddle.sheet(1)
  sheet.wall.fixtures = [
    wall.block(:duct, (32.5, 33.5), (0.0, 40.0), 1.0),
    wall.block(:panel, (32.5, 33.5), (0.0, 20.5), 8.0),
  ]
  expect run(sheet, Pipe()).debrief?.repair.pipe == sheet.worked_pipe
}

// Works on a pipe at the bench until it's the repaired one, if the bench allows that.
fn reworked(take pipe: Pipe, repaired: Pipe) -> Pipe? {
  for wanted in repaired.bends {
    if pipe.bends.has(wanted) { continue }
    if not pipe.marks.has(wanted.mark) {
      pipe.add_mark(wanted.mark) catch _ { return none }
    }

    pipe.bend(wanted) catch _ { return none }
  }

  if pipe.length != repaired.length {
    pipe.cut(repaired.length) catch _ { return none }
  }

  if pipe.bends == repaired.bends { pipe } else { none }
}

// Makes the repaired pipe as the debrief's card says to, which is on a new stick only if need be.
fn follow_debrief(made: Pipe, repaired: Pipe) -> Pipe {
  saved = reworked(made, repaired)
  expect remedy.is_spoiled(made, repaired) == (saved is none)
  good_bends = made.bends[..likeness.shared_count(made.bends, repaired.bends)]
  saved else reworked(piece(good_bends), repaired) else panic("the repaired pipe can't be made")
}

fn expect_sound_debrief(sheet: Sheet, made: Pipe) {
  tried = run(sheet, made)
  expect tried.passes() == (tried.debrief is none)
  found = tried.debrief else return
  repaired = found.repair.pipe
  expect model.judge(sheet.wall, follow_debrief(made, repaired), lenient) == :passes
  if made.bends.all(it => it.roll % 5 == 0) { expect repaired.bends.all(it => it.roll % 5 == 0) }

  // Pulls of 35° and 36° keep the same angle, and nobody should hear that they're 0° under.
  if found.fault is :wrong(:angle, pulled, wanted) { expect pulled.degrees() != wanted.degrees() }
  expect found.fault != :cut(made.length)
  expect_right_remedy(sheet.wall, made, found)
}

test "any pipe that fails, cut to any length, gets a debrief that can be followed" (
  job: Job,
  number: WallNumber,
  seed: u64,
) {
  set_time_limit(120s)
  var rng = random.new(seed)
  expect_sound_debrief(job.sheet(number), any_pipe(edit rng))
}

test "a botched or nearly right answer gets a debrief that can be followed" (
  job: Job,
  number: WallNumber,
  seed: u64,
) {
  set_time_limit(120s)
  var rng = random.new(seed)
  expect_sound_debrief(job.sheet(number), botched(edit rng, job, number))
  expect_sound_debrief(job.sheet(number), near_answer(edit rng, job, number: number))
}

test "the least that the saw can leave gets a debrief that can be followed" {
  expect_sound_debrief(
    each(Job.all).sheet(1),
    each(piece([], cut: "1/16"), piece([bend("0", 2)], cut: "1/8")),
  )
}

test "a trial lists just the obstacles that the model hits" (
  job: Job,
  number: WallNumber,
  seed: u64,
) {
  set_time_limit(120s)
  var rng = random.new(seed)
  (sheet, made) = (job.sheet(number), botched(edit rng, job, number))
  seating = Seating { end: :red, side: Side.all[rng.below(2)], spin: rng.below(1440) }
  hits = collisions(sheet.wall, Shape(made), seating)
  frame = model.seat(sheet.wall, seating)
  points = model.walk(made, :red).points.map(point => frame.place(point))
  for obstacle in sheet.wall.obstacles() {
    air = points.map(point => model.air_round(obstacle.solid, point))
    match hits.filter(hit => hit.kind == obstacle.kind) {
      [] => expect air.all(it => it > -lenient)
      [hit] => expect air[inches.to_sixteenths(hit.distance)].abs() < 1.0 / 16.0
      else => panic("an obstacle is listed twice")
    }
  }
}

// Each way that the model finds for a pipe to reach with a little to spare.
fn modelled_ways(job_wall: Wall, made: Pipe) -> List<Seating> {
  bender.End.all.flat_map(end => {
    line = model.walk(made, end)
    seatings = Side.all.flat_map(side => fitting.spins(end, side))
    seatings.filter(seating => model.reaches(job_wall, line, seating, model.strict))
  })
}

fn expect_held_fairly(sheet: Sheet, made: Pipe) {
  (tried, ways) = (run(sheet, made), modelled_ways(sheet.wall, made))
  found = tried.debrief else return
  nearest = found.repair
  is_told = advice.of(found, made).details.any(detail => detail.contains("turned round"))
  if not tried.arrival.reaches() {
    expect ways.size == 0 and tried.seating == nearest.seating and not is_told
    return
  }

  red_end = fitting.placement(sheet.wall, Shape(made), tried.seating).at
  repaired_red_end = fitting.placement(sheet.wall, Shape(nearest.pipe), nearest.seating).at
  expect is_told == ((red_end - repaired_red_end).length() > 2.0)
  if tried.collisions.is_empty() { return }
  if model.reaches(
    sheet.wall,
    model.walk(made, nearest.seating.end),
    nearest.seating,
    model.strict,
  ) {
    expect tried.seating == nearest.seating
  }

  if tried.seating != nearest.seating and tried.collisions.any(hit => hit.kind is :wall | :floor) {
    (bare, lines) =
      (Wall { ..sheet.wall, fixtures: [] }, bender.End.all.map(end => model.walk(made, end)))
    expect not ways.any(way => model.is_clear(bare, lines[Int(way.end)], way, model.strict))
  }
}

test "a failed pipe is held so that it reaches if it can, and the debrief says which way round" (
  job: Job,
  number: WallNumber,
  seed: u64,
) {
  set_time_limit(120s)
  var rng = random.new(seed)
  expect_held_fairly(job.sheet(number), rerouted(edit rng, job, number))
}

// Every length that the saw accepts and the fitting passes, from the shortest. However a pipe is
// held, it can't reach if its ends are over an inch too near or too far apart for the knockouts.
fn saving_cuts(job_wall: Wall, made: Pipe) -> List<Int> {
  span = (job_wall.left.knockout - job_wall.right.knockout).length()
  var lengths = List<Int>()
  for kept, point in model.walk(made, :red).points {
    if (point.length() - span).abs() > 1.0 { continue }
    var sawn = copy made
    sawn.cut(kept) catch _ { continue }
    if fitting.passes(job_wall, sawn) { lengths.push(kept) }
  }

  lengths
}

// A pipe that can't be made into the repaired one is told of the repaired length if that saves it,
// or else of the middle one that does. It's scrap only if there's none.
fn expect_right_remedy(job_wall: Wall, made: Pipe, found: Debrief) {
  repaired = found.repair.pipe
  expect (found.remedy == :rework) == (reworked(made, repaired) is not none)
  if found.remedy == :rework { return }
  lengths = saving_cuts(job_wall, made)
  expect (found.remedy == :new_stick) == lengths.is_empty()
  :saw(told) = found.remedy else return
  (shorter, longer) = (lengths.count(it => it < told), lengths.count(it => it > told))
  expect lengths.has(told)
  expect if lengths.has(repaired.length) {
    told == repaired.length
  } else {
    shorter - longer is 0 | 1
  }
}

test "no pipe that a cut alone would save is offered a new stick" (
  job: Job,
  number: WallNumber,
  seed: u64,
) {
  set_time_limit(120s)
  var rng = random.new(seed)
  sheet = job.sheet(number)
  for _ in 0..2 {
    made = roughly_bent(edit rng, job, number)
    expect_right_remedy(sheet.wall, made, run(sheet, made).debrief else continue)
  }
}

test "a stub that's cut too short to be pulled further is kept if a cut scrapes it in" {
  made = piece([bend("7 3/8", 88)], cut: "45 1/2")
  found = run(Job.stub.sheet(1), made).debrief else panic("there's no debrief")
  expect found.repair.pipe.length > made.length and found.remedy is :saw(_)
  expect_right_remedy(Job.stub.sheet(1).wall, made, found)
}

test "a stub that's 3° over passes at 14 lengths, and not at the repaired one" {
  expect saving_cuts(Job.stub.sheet(1).wall, piece([bend("7 3/8", 96)]))
    == List.filled_by(14, i => length("46 1/4") + i)
}
