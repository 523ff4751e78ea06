import random
import ./bender { Bend }
import ./flawed { near_answer }
import ./helpers { piece }
import ./jobs { Job }

// Sliding the bends along takes a pipe from fitting, through only just fitting, to hitting or
// missing.
test "skipping spins finds a seating just when trying them all does" {
  set_time_limit(120s)
  sheet = each(Job.all).sheet(1)
  error = each(-7, 0, 7)
  for slide in -48..=48 by 4 {
    var pipe = piece(sheet.worked_pipe.bends.map(bend => Bend {
      ..bend,
      mark: bend.mark + slide,
      roll: (bend.roll + slide).floor_mod(360),
    }))

    pipe.cut(sheet.worked_pipe.length + error)
    expect (first_seating(sheet.wall, Shape(pipe)) is not none) == fitting.passes(sheet.wall, pipe)
  }
}

test "skipping spins loses no random pipe that fits" (job: Job, seed: u64) {
  var rng = random.new(seed)
  (job_wall, bent) = (job.sheet(1).wall, Shape(near_answer(edit rng, job)))
  expect (first_seating(job_wall, bent) is none)
    == (fitting.tidiest_seating(job_wall, bent) is none)
}
