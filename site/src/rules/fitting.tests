import random { Rng }
import vectors { vec3 }
import ./flawed { near_answer }
import ./helpers { any_pipe, bend, piece }
import ./jobs { Job }
import ./model { Outcome, lenient, strict }
import ./wall { Solid, WallBox, block }

// The boxes are 36 inches across and 12 down from each other.
const corner = Wall {
  left: WallBox { name: "left", knockout: vec3(18.0, 24.0, 1.0), facing: :down },
  right: WallBox { name: "right", knockout: vec3(54.0, 12.0, 1.0), facing: :left },
  fixtures: [],
  allowance: 120,
}

fn stub() -> Pipe { piece([bend("7 3/8", 93)], cut: "46") }

test "a stub passes at any roll, and measured from either end" {
  made = bend(each("7 3/8", "31 3/8"), 93, roll: each(0, 37, 180, 359))
  expect passes(corner, piece([made], cut: "46"))
}

test "a connector forgives half an inch and no more" {
  expect passes(corner, piece([bend("7 3/8", 93)], cut: each("45 9/16", "46 7/16")))
  expect not passes(corner, piece([bend("7 3/8", 93)], cut: each("45 7/16", "46 9/16")))
}

test "a straight stick and an uncut one both miss" {
  expect not passes(corner, Pipe())
  expect not passes(corner, piece([bend("7 3/8", 93)]))
}

test "a pipe has to point into the knockout" {
  sideways = Wall { ..corner, right: WallBox { ..corner.right, facing: :up } }
  expect not passes(sideways, stub())
  expect Arrival { at: Point.zero(), gap: Point.zero(), skew: 5.0 }.reaches()
  expect not Arrival { at: Point.zero(), gap: Point.zero(), skew: 5.1 }.reaches()
}

test "the whole allowance may be used, but not a degree more" {
  expect passes(Wall { ..corner, allowance: 90 }, stub())
  expect not passes(Wall { ..corner, allowance: 89 }, stub())
}

test "it's the outside of the pipe that has to clear an obstacle" {
  expect passes(
    Wall { ..corner, fixtures: [block(:heater, (30.0, 40.0), (0.0, 11.6), 6.0)] },
    stub(),
  )
  expect not passes(
    Wall { ..corner, fixtures: [block(:heater, (30.0, 40.0), (0.0, 11.7), 6.0)] },
    stub(),
  )
}

test "a sheet of any thinness is found, wherever it is" (place: u8) {
  x = 24.0 + F64(place) / 10.0
  sheet = block(:duct, (x, x), (0.0, 40.0), 6.0)
  bent = Shape(stub())
  held = placement(corner, bent, Seating { end: :red, side: :left, spin: 0 })
  contact = first_contact(bent, held, sheet) else panic("the pipe went through")

  // The run is 10 inches into the pipe when it's level with the left box.
  expect contact.is_near(x - 18.0 + 10.03 - bender.pipe_radius, 0.03)
}

test "a shape that nobody planned for passes too" {
  expect passes(corner, piece([bend("3", 47), bend("12 13/16", 47)], cut: "43 1/2"))
}

test "a pipe can't go through the floor" {
  low = Wall {
    ..corner,
    left: WallBox { ..corner.left, knockout: vec3(18.0, 12.2, 1.0) },
    right: WallBox { ..corner.right, knockout: vec3(54.0, 0.2, 1.0) },
  }

  expect not passes(low, stub())
}

// Two degrees put the long leg's end an inch out, but the short leg's by less than half of one.
test "a pipe that only fits with its far end seated still passes" {
  open_stub = piece([bend("7 3/8", 91)], cut: "45 5/8")
  expect tidiest_seating(corner, Shape(open_stub))?.end == :far
  expect passes(corner, open_stub)
}

fn any_seating(edit rng: Rng) -> Seating {
  Seating { end: End.all[rng.below(2)], side: Side.all[rng.below(2)], spin: rng.below(1440) }
}

// A point in the cube from the origin to this far along each axis.
fn any_point(edit rng: Rng, size: F64) -> Point {
  vec3(rng.float(), rng.float(), rng.float()) * size
}

test "any pipe, however it's held, ends and clears as the model says" (job: Job, seed: u64) {
  var rng = random.new(seed)
  (job_wall, pipe) = (job.sheet(1).wall, any_pipe(edit rng))
  seating = any_seating(edit rng)
  (bent, line) = (Shape(pipe), model.walk(pipe, seating.end))
  (gap, skew) = model.miss(job_wall, line, seating)
  arrived = arrival(job_wall, bent, seating)
  expect (arrived.at - model.seat(job_wall, seating).place(line.tip())).length() < 0.002
  expect (arrived.gap - gap).length() < 0.002 and arrived.skew.is_near(skew, 0.001)
  clears = is_clear(job_wall, bent, seating)
  expect model.is_clear(job_wall, line, seating, if clears { lenient } else { strict }) == clears
}

test "a solid that's put beside any pipe is first touched where the model says" (seed: u64) {
  var rng = random.new(seed)
  pipe = any_pipe(edit rng)
  seating = any_seating(edit rng)
  frame = model.seat(corner, seating)
  var points = model.walk(pipe, seating.end).points.map(point => frame.place(point))
  if seating.end == :far { points.reverse() }
  low = points[rng.below(points.size)] + any_point(edit rng, 0.75) - any_point(edit rng, 2.0)
  rounding = if rng.chance(0.3) { rng.float() } else { 0.0 }
  solid = Solid { low, high: low + any_point(edit rng, 1.0), rounding }
  air = points.map(point => model.air_round(solid, point))

  bent = Shape(pipe)
  place = placement(corner, bent, seating)
  contact = first_contact(bent, place, Obstacle { kind: :duct, solid })
  if air.find_where(it => it < -lenient) is some(buried) {
    expect contact is some(distance) and distance <= F64(buried) / 16.0 + 1.0 / 64.0
  }

  if contact is some(distance) {
    expect model.air_round(solid, place.transform_point(bent.point_at(distance))) < 0.000001
  }
}

// Tries a pipe that's near a job's answer, sometimes with a smaller allowance or one more fixture.
fn expect_judged_alike(job: Job, seed: u64) -> ignorable Outcome {
  var rng = random.new(seed), changed = job.sheet(1).wall
  pipe = near_answer(edit rng, job)
  if rng.chance(0.3) { changed.allowance = pipe.total_degrees() - rng.below(2) }
  if rng.chance(0.3) {
    x = 20.0 + 30.0 * rng.float()
    depth = 0.4 + rng.float() * if rng.chance(0.5) { 1.0 } else { 12.0 }
    changed.fixtures.push(block(:duct, (x, x + 1.0), (0.0, 40.0), depth))
  }

  passed = passes(changed, pipe)
  outcome = model.judge(changed, pipe, if passed { lenient } else { strict })
  expect passed == (outcome == :passes)
  outcome
}

test "a pipe that's near an answer passes just when the model says" (job: Job, seed: u64) {
  expect_judged_alike(job, seed)
}

test "on every job, the random pipes meet every outcome" {
  set_time_limit(120s)
  job = each(Job.all)
  outcomes = List.filled_by(60, seed => expect_judged_alike(job, u64(seed)))
  expect Outcome.all.filter(outcome => not outcomes.has(outcome)) == []
}

// The model leaves a tie open, so this one is tried by hand.
test "a connector forgives five degrees and no more" {
  roll = each(0, 45, 90, 180, 305)
  expect passes(corner, piece([bend("7 3/8", 93), bend("45", 6, roll: roll)], cut: "46"))
  expect not passes(corner, piece([bend("7 3/8", 93), bend("45", 7, roll: roll)], cut: "46"))
}

test "a tip that's buried by over 1/128 of an inch is a contact" {
  depth = F64(each(9..=24)) / 1000.0
  bent = Shape(piece([bend("7 3/8", 93)], cut: each("15", "16", "46")))
  held = placement(corner, bent, Seating { end: :red, side: :left, spin: 0 })
  face = held.transform_point(bent.far_end.at).x + bender.pipe_radius - depth
  expect first_contact(bent, held, block(:duct, (face, 70.0), (0.0, 40.0), 6.0)) is not none
}

// Random pipes seldom graze these two, so the model says little about just where they are.
test "a pipe may lie against the wall or the floor, but not in either" {
  (up, out, clears) = each((0.354, 0.354, true), (0.352, 9.0, false), (9.0, 0.352, false))
  in_line = Wall {
    ..corner,
    left: WallBox { name: "left", knockout: vec3(18.0, up, out), facing: :right },
    right: WallBox { name: "right", knockout: vec3(54.0, up, out), facing: :left },
  }

  expect passes(in_line, piece([], cut: "36")) == clears
}
