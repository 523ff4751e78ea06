import random
import ./advice
import ./bender
import ./dice { WallNumber }
import ./flawed { botched, rerouted }
import ./helpers { bend, on_star, piece }
import ./inches
import ./jobs { Job }
import ./model { lenient }
import ./wall { Side }

test "a crooked back-to-back that fits still passes, with no debrief" {
  made = piece([bend("11 3/8", 90), bend("54 7/16", 96, lineup: on_star)], cut: "65 5/8")
  tried = run(Job.back_to_back.sheet(1), made)
  expect tried.passes() and tried.debrief is none
}

test "a trial lists just the obstacles that the model hits" (
  job: Job,
  number: WallNumber,
  seed: u64,
) {
  set_time_limit(120s)
  var rng = random.new(seed)
  (sheet, made) = (job.sheet(number), botched(edit rng, job, number))
  seating = Seating { end: :red, side: Side.all[rng.below(2)], spin: rng.below(1440) }
  hits = collisions(sheet.wall, Shape(made), seating)
  frame = model.seat(sheet.wall, seating)
  points = model.walk(made, :red).points.map(point => frame.place(point))
  for obstacle in sheet.wall.obstacles() {
    air = points.map(point => model.air_round(obstacle.solid, point))
    match hits.filter(hit => hit.kind == obstacle.kind) {
      [] => expect air.all(it => it > -lenient)
      [hit] => expect air[inches.to_sixteenths(hit.distance)].abs() < 1.0 / 16.0
      else => panic("an obstacle is listed twice")
    }
  }
}

// Each way that the model finds for a pipe to reach with a little to spare.
fn modelled_ways(job_wall: Wall, made: Pipe) -> List<Seating> {
  bender.End.all.flat_map(end => {
    line = model.walk(made, end)
    seatings = Side.all.flat_map(side => fitting.spins(end, side))
    seatings.filter(seating => model.reaches(job_wall, line, seating, model.strict))
  })
}

fn expect_held_fairly(sheet: Sheet, made: Pipe) {
  (tried, ways) = (run(sheet, made), modelled_ways(sheet.wall, made))
  found = tried.debrief else return
  nearest = found.repair
  is_told = advice.of(found, made).details.any(detail => detail.contains("turned round"))
  if not tried.arrival.reaches() {
    expect ways.size == 0 and tried.seating == nearest.seating and not is_told
    return
  }

  red_end = fitting.placement(sheet.wall, Shape(made), tried.seating).at
  repaired_red_end = fitting.placement(sheet.wall, Shape(nearest.pipe), nearest.seating).at
  expect is_told == ((red_end - repaired_red_end).length() > 2.0)
  if tried.collisions.is_empty() { return }
  if model.reaches(
    sheet.wall,
    model.walk(made, nearest.seating.end),
    nearest.seating,
    model.strict,
  ) {
    expect tried.seating == nearest.seating
  }

  if tried.seating != nearest.seating and tried.collisions.any(hit => hit.kind is :wall | :floor) {
    (bare, lines) =
      (Wall { ..sheet.wall, fixtures: [] }, bender.End.all.map(end => model.walk(made, end)))
    expect not ways.any(way => model.is_clear(bare, lines[Int(way.end)], way, model.strict))
  }
}

test "a failed pipe is held so that it reaches if it can, and the debrief says which way round" (
  job: Job,
  number: WallNumber,
  seed: u64,
) {
  set_time_limit(120s)
  var rng = random.new(seed)
  expect_held_fairly(job.sheet(number), rerouted(edit rng, job, number))
}
