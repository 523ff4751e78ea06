import vectors { vec3 }
import ./helpers { bend, piece }
import ./wall { WallBox, block }

// The boxes are 36 inches across and 12 down from each other.
const corner = Wall {
  left: WallBox { name: "left", knockout: vec3(18.0, 24.0, 1.0), facing: :down },
  right: WallBox { name: "right", knockout: vec3(54.0, 12.0, 1.0), facing: :left },
  fixtures: [],
  allowance: 120,
}

fn stub() -> Pipe { piece([bend("7 3/8", 93)], cut: "46") }

test "a stub passes at any roll, and measured from either end" {
  made = bend(each("7 3/8", "31 3/8"), 93, roll: each(0, 37, 180, 359))
  expect passes(corner, piece([made], cut: "46"))
}

test "a connector forgives half an inch and no more" {
  expect passes(corner, piece([bend("7 3/8", 93)], cut: each("45 9/16", "46 7/16")))
  expect not passes(corner, piece([bend("7 3/8", 93)], cut: each("45 7/16", "46 9/16")))
}

test "a straight stick and an uncut one both miss" {
  expect not passes(corner, Pipe())
  expect not passes(corner, piece([bend("7 3/8", 93)]))
}

test "a pipe has to point into the knockout" {
  sideways = Wall { ..corner, right: WallBox { ..corner.right, facing: :up } }
  expect not passes(sideways, stub())
  expect Arrival { at: Point.zero(), gap: Point.zero(), skew: 5.0 }.reaches()
  expect not Arrival { at: Point.zero(), gap: Point.zero(), skew: 5.1 }.reaches()
}

test "the whole allowance may be used, but not a degree more" {
  expect passes(Wall { ..corner, allowance: 90 }, stub())
  expect not passes(Wall { ..corner, allowance: 89 }, stub())
}

test "it's the outside of the pipe that has to clear an obstacle" {
  expect passes(
    Wall { ..corner, fixtures: [block(:heater, (30.0, 40.0), (0.0, 11.6), 6.0)] },
    stub(),
  )
  expect not passes(
    Wall { ..corner, fixtures: [block(:heater, (30.0, 40.0), (0.0, 11.7), 6.0)] },
    stub(),
  )
}

test "a sheet of any thinness is found, wherever it is" (place: u8) {
  x = 24.0 + F64(place) / 10.0
  sheet = block(:duct, (x, x), (0.0, 40.0), 6.0)
  bent = Shape(stub())
  held = placement(corner, bent, Seating { end: :red, side: :left, spin: 0 })
  contact = first_contact(bent, held, sheet) else panic("the pipe went through")

  // The run is 10 inches into the pipe when it's level with the left box.
  expect contact.is_near(x - 18.0 + 10.03 - bender.pipe_radius, 0.03)
}

test "a shape that nobody planned for passes too" {
  expect passes(corner, piece([bend("3", 47), bend("12 13/16", 47)], cut: "43 1/2"))
}

test "a pipe can't go through the floor" {
  low = Wall {
    ..corner,
    left: WallBox { ..corner.left, knockout: vec3(18.0, 12.2, 1.0) },
    right: WallBox { ..corner.right, knockout: vec3(54.0, 0.2, 1.0) },
  }

  expect not passes(low, stub())
}

// Two degrees put the long leg's end an inch out, but the short leg's by less than half of one.
test "a pipe that only fits with its far end seated still passes" {
  open_stub = piece([bend("7 3/8", 91)], cut: "45 5/8")
  expect find_seating(corner, Shape(open_stub))?.end == :far
  expect passes(corner, open_stub)
}
