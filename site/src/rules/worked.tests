import ./jobs { Job }

// The marks from the red end, and then the cut.
fn figures(pipe: Pipe) -> Text {
  inches.plain((pipe.bends.map(it => it.mark) + [pipe.length]).map(inches.show).join(" "))
}

fn words(answer: Answer) -> Text { inches.plain(answer.working.join(" ")) }

fn first_figures(job: Job) -> Text { figures(job.sheet(1).worked_pipe) }

// These were worked by hand, when each job had one wall.
test first_figures {
  :stub           => `7 3/8" 46"`
  :offset         => `9" 21" 55 1/2"`
  :back_to_back   => `11 3/8" 54 7/16" 64"`
  :saddle         => `17 1/16" 24 9/16" 32 1/16" 55 1/8"`
  :wide_saddle    => `14" 22" 36" 44" 62"`
  :kick           => `13 3/8" 24 13/16" 57 1/4"`
  :rolling_offset => `16" 30" 54 3/4"`
  :home_run       => `11 3/8" 33 1/8" 40 5/8" 48 1/8" 67 9/16" 77 1/8"`
}

test "a stub is worked from readings that have fractions" {
  answer = stub(14.375, 33.25)
  expect figures(answer.worked_pipe) == `9 3/4" 45 5/8"`
  expect words(answer)
    == `The stub is 14 3/8" + 3/8". Take off 5", and mark 9 3/4". Arrow on the mark, hook toward the red end, rolled to 0°. Pull to 93° to keep 90°. Cut to 14 3/8" + 33 1/4" - 2" = 45 5/8".`
}

// A quarter of the rise is 21 1/2 sixteenths, and then 20 1/2.
test "an offset's shrink is rounded up from half a sixteenth" {
  answer = offset(5.375, 51.5, 24.0)
  expect figures(answer.worked_pipe) == `10 1/4" 21" 52 7/8"`
  expect words(answer).ends_with(`Cut to 51 1/2" + 5 3/8 × 1/4" = 52 7/8".`)
  expect figures(offset(5.125, 51.5, 24.0).worked_pipe) == `10 3/4" 21" 52 13/16"`
}

// Unrounded, the rise would put the marks 11 15/16" apart.
test "a rolling offset's true rise is rounded before it's used" {
  answer = rolling_offset(7.25, 50.0, 4.5, 37.0)
  expect figures(answer.worked_pipe) == `18" 30" 53 3/16"`
  expect words(answer).starts_with(`7 1/4" up and 4 1/2" out make a true rise of 8 9/16".`)
  expect words(answer).contains(`1.4 × 8 9/16" = 12" before that`)
}

// The marks and cuts are checked on every wall in apprentice.tests. These are the figures between.
test "the words show each sum on the way" {
  expect words(back_to_back(2.125, 41.5, 12.25))
    == `The window is 12 1/4" up, so cross 3" higher, at 15 1/4". Mark 15 1/4" + 3/8" - 5" = 10 5/8", and pull to 93° on the arrow, hook toward the red end, rolled to 0°. Mark 41 1/2" + 3/4" = 42 1/4" from the back of the 90, which is 55 3/16" from the red end. Star, hook toward the far end, roll to 0°, and pull to 93°. The last leg is 15 1/4" - 2 1/8" = 13 1/8". Cut to 15 1/4" + 41 1/2" + 13 1/8" - 2 × 2" = 65 7/8".`
  expect words(saddle(50.25, 20.125, 1.75))
    == `Rise 1 3/4" + 3/4" = 2 1/2". The center is 20 1/8" + 2 1/2 × 3/16" = 20 5/8". Pull to 48° on the notch, hook toward the red end, rolled to 0°. Mark 2 1/2 × 2 1/2" = 6 1/4" to each side. Roll to 180° and pull to 24° on the arrow: at 14 3/8" with the hook toward the far end, and at 26 7/8" toward the red end. Cut to 50 1/4" + 2 1/2 × 3/8" = 51 3/16".`
  expect words(wide_saddle(55.5, 20.25, 9.5, 2.625))
    == `The duct is 20 1/4" away and stands 2 5/8" out, so rise 1" more, which is 3 5/8". Mark 2" short of it, at 18 1/4", and 2 × 3 5/8" = 7 1/4" before that, at 11". Cross 9 1/2" + 2 × 2" to 31 3/4", and go 7 1/4" more to 39". Pull each to 31° on the arrow, hook toward the red end, rolled to 0°, 180°, 180° and 0°. Each offset shrinks 3 5/8 × 1/4" = 15/16". Cut to 55 1/2" + 2 × 15/16" = 57 3/8".`
  expect words(kick(15.5, 38.25, 4.125))
    == `Mark 15 1/2" + 3/8" - 5" = 10 7/8", and pull to 93° on the arrow, hook toward the red end, rolled to 0°. From the back of the 90, mark 3/8" + 2 × 4 1/8" - 1 1/4" = 7 3/8", which is 20 9/16" from the red end. Roll to 90° and pull to 31° on the arrow, hook toward the red end. Cut to 15 1/2" + 38 1/4" - 2" + 4 1/8 × 1/4" = 52 13/16".`
  expect words(home_run(5.125, 56.0, 10.75, 24.625, 2.875))
    == `The panel's bottom is 10 3/4" down, so drop 4" more, to 14 3/4". Mark 14 3/4" + 3/8" - 5" = 10 1/8", and pull to 93° on the arrow, hook toward the red end, rolled to 0°. Rise 2 7/8" + 3/4" = 3 5/8". The saddle's center is 3/8" + 24 5/8" + 3 5/8 × 3/16" from the back of the 90, at 38 1/8". Notch, hook toward the red end, roll to 90°, 48°. Mark 2 1/2 × 3 5/8" = 9 1/16" to each side. Roll to 270° and pull to 24° on the arrow: at 29 1/16" with the hook toward the far end, and at 47 3/16" toward the red end. The saddle shrinks 3 5/8 × 3/8" = 1 3/8". Mark 56" + 3/4" + 1 3/8" from the back of the 90, at 70 9/16". Star, hook toward the far end, roll to 0°, 93°. The last leg is 14 3/4" - 5 1/8" = 9 5/8". Cut to 14 3/4" + 56" + 9 5/8" - 2 × 2" + 1 3/8" = 77 3/4".`
}
