import ./jobs { Job }

// The marks from the red end, and then the cut.
fn figures(pipe: Pipe) -> Text {
  inches.plain((pipe.bends.map(it => it.mark) + [pipe.length]).map(inches.show).join(" "))
}

fn words(answer: Answer) -> Text { inches.plain(answer.working.join(" ")) }

fn first_figures(job: Job) -> Text { figures(job.sheet(1).example) }

// These were worked by hand, when each job had one wall.
test first_figures {
  :stub           => `7 3/8" 46"`
  :offset         => `9" 21" 55 1/2"`
  :back_to_back   => `11 3/8" 54 7/16" 64"`
  :saddle         => `17 1/16" 24 9/16" 32 1/16" 55 1/8"`
  :wide_saddle    => `14" 22" 36" 44" 62"`
  :kick           => `13 3/8" 24 13/16" 57 1/4"`
  :rolling_offset => `16" 30" 54 3/4"`
  :home_run       => `11 3/8" 33 1/8" 40 5/8" 48 1/8" 67 9/16" 77 1/8"`
}

test "a stub is worked from readings that have fractions" {
  answer = stub(14.375, 33.25)
  expect figures(answer.example) == `9 3/4" 45 5/8"`
  expect words(answer)
    == `The stub is 14 3/8" + 3/8". Take off 5", and mark 9 3/4". Arrow on the mark, hook toward the red end. Pull to 93° to keep 90°. Cut to 14 3/8" + 33 1/4" - 2" = 45 5/8".`
}

// A quarter of the rise is 21 1/2 sixteenths, and then 20 1/2.
test "an offset's shrink is rounded up from half a sixteenth" {
  answer = offset(5.375, 51.5, 24.0)
  expect figures(answer.example) == `10 1/4" 21" 52 7/8"`
  expect words(answer).ends_with(`Cut to 51 1/2" + 5 3/8 × 1/4" = 52 7/8".`)
  expect figures(offset(5.125, 51.5, 24.0).example) == `10 3/4" 21" 52 13/16"`
}

// Unrounded, the rise would put the marks 11 15/16" apart.
test "a rolling offset's true rise is rounded before it's used" {
  answer = rolling_offset(7.25, 50.0, 4.5, 37.0)
  expect figures(answer.example) == `18" 30" 53 3/16"`
  expect words(answer).starts_with(`7 1/4" up and 4 1/2" out make a true rise of 8 9/16".`)
  expect words(answer).contains(`1.4 × 8 9/16" = 12" before that`)
}
