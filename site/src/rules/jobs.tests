import ./fitting
import ./helpers { bend, piece }
import ./inches
import ./shape { Shape }

// The rules call half a pipe 3/8 of an inch, which is a little over, and a back-to-back uses that
// three times.
test "each job's rules of thumb land within 3/16 of an inch" {
  sheet = each(Job.all).sheet()
  expect fitting.passes(sheet.wall, sheet.example)
  bent = Shape(sheet.example)
  seating = fitting.find_seating(sheet.wall, bent) else panic("it passed")
  expect fitting.arrival(sheet.wall, bent, seating).gap.length() < 0.1875
}

test "each worked answer gives the marks, pulls and cut of its example" {
  sheet = each(Job.all).sheet()
  words = inches.unbroken(sheet.working.join(" "))
  for made in sheet.example.bends {
    expect words.contains(" {inches.show(made.mark)}") and words.contains(" {made.pull}°")
  }

  expect words.ends_with("= {inches.show(sheet.example.length)}.")
}

test "no job can be done with a straight piece" {
  sheet = each(Job.all).sheet()
  var pipe = Pipe()
  pipe.cut(inches.to_sixteenths((sheet.wall.right.knockout - sheet.wall.left.knockout).length()))
  expect not fitting.passes(sheet.wall, pipe)
}

test "a kick that's rolled the wrong way can't be turned to fit" {
  mirrored = piece([bend("13 3/8", 93), bend("24 13/16", 31, roll: 270)], cut: "57 1/4")
  expect not fitting.passes(kick().wall, mirrored)
}

test "an offset passes at 30 or 45 degrees, but two 60s are over the allowance" {
  offset_wall = offset().wall
  expect fitting.passes(
    offset_wall,
    piece([bend("10", 47), bend("18 1/2", 47, roll: 180)], cut: "56 1/4"),
  )
  steep = piece([bend("10", 62), bend("16 7/16", 62, roll: 180)], cut: "56 1/2")
  expect not fitting.passes(offset_wall, steep)
  expect fitting.passes(Wall { ..offset_wall, allowance: 120 }, steep)
}

test "each landmark that can be measured to is on the surface of a fixture" {
  sheet = each(Job.all).sheet()
  steps = [shape.x_axis, shape.y_axis, shape.z_axis].flat_map(axis => [axis * 0.01, axis * -0.01])
  for landmark in sheet.landmarks {
    expect sheet.wall.fixtures.any(fixture => {
      fixture.solid.distance_to(landmark.at) == 0.0
        and steps.any(step => fixture.solid.distance_to(landmark.at + step) > 0.0)
    })
  }
}
