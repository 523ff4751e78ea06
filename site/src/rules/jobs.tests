import ./fitting
import ./helpers { bend, piece }
import ./inches
import ./shape { Shape }
import ./tape { Span }
import ./wall { Kind, Solid }

// Wall 1 is first.
pub fn sheets_of(job: Job) -> List<Sheet> { List.filled_by(100, i => job.sheet(i + 1)) }

// The rules call half a pipe 3/8 of an inch, which is a little over, and a back-to-back uses that
// three times.
test "each job's rules of thumb land within 3/16 of an inch" {
  sheet = each(Job.all).sheet(each(1..=100))
  expect fitting.passes(sheet.wall, sheet.worked_pipe)
  bent = Shape(sheet.worked_pipe)
  seating = fitting.tidiest_seating(sheet.wall, bent) else panic("it passed")
  expect fitting.arrival(sheet.wall, bent, seating).gap.length() < 0.1875
}

test "each worked answer gives the marks, pulls and cut of its pipe" {
  sheet = each(Job.all).sheet(each(1..=100))
  words = inches.unbroken(sheet.working.join(" "))
  for made in sheet.worked_pipe.bends {
    expect words.contains(" {inches.show(made.mark)}") and words.contains(" {made.pull}°")
  }

  expect words.ends_with("= {inches.show(sheet.worked_pipe.length)}.")
}

test "no job can be done with a straight piece" {
  sheet = each(Job.all).sheet(each(1..=100))
  var pipe = Pipe()
  pipe.cut(inches.to_sixteenths((sheet.wall.right.knockout - sheet.wall.left.knockout).length()))
  expect not fitting.passes(sheet.wall, pipe)
}

test "a kick that's rolled the wrong way can't be turned to fit" {
  mirrored = piece([bend("13 3/8", 93), bend("24 13/16", 31, roll: 270)], cut: "57 1/4")
  expect not fitting.passes(Job.kick.sheet(1).wall, mirrored)
}

test "an offset passes at 30 or 45 degrees, but two 60s are over the allowance" {
  offset_wall = Job.offset.sheet(1).wall
  expect fitting.passes(
    offset_wall,
    piece([bend("10", 47), bend("18 1/2", 47, roll: 180)], cut: "56 1/4"),
  )
  steep = piece([bend("10", 62), bend("16 7/16", 62, roll: 180)], cut: "56 1/2")
  expect not fitting.passes(offset_wall, steep)
  expect fitting.passes(Wall { ..offset_wall, allowance: 120 }, steep)
}

test "each landmark that can be measured to is on the surface of a fixture" {
  sheet = each(Job.all).sheet(each(1..=100))
  steps = [shape.x_axis, shape.y_axis, shape.z_axis].flat_map(axis => [axis * 0.01, axis * -0.01])
  for landmark in sheet.landmarks {
    expect sheet.wall.fixtures.any(fixture => {
      fixture.solid.distance_to(landmark.at) == 0.0
        and steps.any(step => fixture.solid.distance_to(landmark.at + step) > 0.0)
    })
  }
}

test "a job's walls differ only in their measurements" {
  sheets = sheets_of(each(Job.all))
  likenesses = sheets.map(
    it => (
      (it.brief, it.method, it.wall.allowance),
      [it.wall.left, it.wall.right].map(box => (box.name, box.facing)),
      it.wall.fixtures.map(fixture => fixture.kind),
      it.landmarks.map(landmark => landmark.name),
      it.worked_pipe.bends.map(made => (made.pull, made.lineup, made.roll)),
    )
  )

  expect likenesses.all(it => it == likenesses[0])
}

fn parts(point: Point) -> List<F64> { [point.x, point.y, point.z] }

test "the tape reads in eighths, and most walls have a fraction" {
  sheets = sheets_of(each(Job.all))
  for sheet in sheets {
    figures = tape.landmarks(sheet).flat_map(landmark => parts(landmark.at))
    expect figures.all(figure => (figure * 8.0).floor() == figure * 8.0)
  }

  readings = sheets.filter_map(sheet => tape.measure(sheet, Span { from: 0, to: 1 })?.summary())
  expect readings.count(reading => reading.has('/')) > 75
}

// The stub, rise or kick, as the tape reads it from the left box.
fn main_figures(job: Job, sheet: Sheet) -> List<F64> {
  steps = tape.landmarks(sheet).map(landmark => landmark.at - sheet.wall.left.knockout)
  match job {
    :stub | :offset => [steps[1].y]
    :back_to_back => [steps[2].y]
    :saddle | :wide_saddle => [steps[2].z]
    :kick | :rolling_offset => [steps[1].y, steps[1].z]
    :home_run => [steps[3].y, steps[2].z]
  }
}

test "each distance along the run, and each main figure, takes at least ten values" {
  job = each(Job.all)
  figures = sheets_of(job).map(sheet => {
    along = tape.landmarks(sheet)[1..].map(it => it.at.x - sheet.wall.left.knockout.x)
    (along + main_figures(job, sheet)).map(inches.to_sixteenths)
  })

  for i in 0..figures[0].size { expect Set.of(figures.map(it => it[i])).size >= 10 }
}

test "no two walls of a job have the same worked pipe" {
  pipes = sheets_of(each(Job.all)).map(sheet => sheet.worked_pipe)
  for pipe in pipes { expect pipes.count(it => it == pipe) == 1 }
}

test "wall 1's pipe passes on no other wall, and no wall's passes on the next" {
  set_time_limit(120s)
  sheets = sheets_of(each(Job.all))
  for i, sheet in sheets {
    expect (i, fitting.passes(sheet.wall, sheets[0].worked_pipe)) == (i, i == 0)
    expect (i, fitting.passes(sheets[(i + 1) % 100].wall, sheet.worked_pipe)) == (i, false)
  }
}

fn solid_of(wall: Wall, kind: Kind) -> Solid {
  (wall.fixtures.first_where(it => it.kind == kind) else panic("there's no {kind.name}")).solid
}

fn is_between_boxes(wall: Wall, solid: Solid) -> Bool {
  wall.left.knockout.x < solid.low.x - solid.rounding
    and solid.high.x + solid.rounding < wall.right.knockout.x
}

fn stands_across_the_run(wall: Wall, solid: Solid) -> Bool {
  is_between_boxes(wall, solid) and solid.low.y == 0.0 and solid.high.y == endless
}

// A box is four inches wide and two deep.
fn carries_the_right_box(wall: Wall, solid: Solid) -> Bool {
  at = wall.right.knockout
  solid.low.x < at.x and at.x + 4.0 < solid.high.x and solid.high.z == at.z - 1.0
}

test "the obstacles stand where the job's description says" {
  job = each(Job.all)
  for sheet in sheets_of(job) {
    (laid, left, right) = (sheet.wall, sheet.wall.left.knockout, sheet.wall.right.knockout)
    first = laid.fixtures[0].solid
    expect match job {
      :stub => is_between_boxes(laid, first) and right.y < first.low.y < left.y
      :offset => left.x < first.low.x < right.x and first.low.y < left.y < first.high.y < right.y
      :back_to_back =>
        is_between_boxes(laid, first) and first.low.y < left.y < right.y < first.high.y
      :saddle | :wide_saddle => stands_across_the_run(laid, first) and left.y == right.y
      :kick => carries_the_right_box(laid, first) and right.y < left.y
      :rolling_offset => carries_the_right_box(laid, first) and left.y < right.y
      :home_run => {
        panel = solid_of(laid, :panel)
        stands_across_the_run(laid, first)
          and is_between_boxes(laid, panel)
          and first.high.x < panel.low.x
          and panel.low.y < right.y
      }
    }
  }
}

// Everything that can be measured or hit, in sixteenths, boiled down to one number.
fn fingerprint(job: Job) -> Int {
  var sum = 0
  for sheet in sheets_of(job) {
    corners = sheet.wall.fixtures.flat_map(it => [it.solid.low, it.solid.high])
    for figure in (tape.landmarks(sheet).map(it => it.at) + corners).flat_map(parts) {
      sum = (sum * 31 + inches.to_sixteenths(figure)) % 1_000_003
    }
  }

  sum
}

// People's saved pipes were bent for these walls, so the walls mustn't move.
test fingerprint {
  :stub           => 614199
  :offset         => 167956
  :back_to_back   => 124
  :saddle         => 767885
  :wide_saddle    => 264440
  :kick           => 781244
  :rolling_offset => 68497
  :home_run       => 906426
}
