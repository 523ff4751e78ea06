import ./inches
import ./jobs { Job }
import ./progress { Entry, nothing_saved }

test "the wall before is in the same job, and doesn't go round from 1 to 100" {
  job = each(Job.all)
  expect wall_before(WallId { job, number: 1 }) is none
  expect wall_before(WallId { job, number: 2 }) == WallId { job, number: 1 }
  expect wall_before(WallId { job, number: 100 }) == WallId { job, number: 99 }
}

test "an example reads from the left box to the right, whatever reading was taken" {
  wall = WallId { job: :kick, number: 1 }
  var saved = nothing_saved()
  if each(false, true) { saved.enter(wall, :reading(Span { from: 1, to: 0 })) }
  reading = example_of(wall, saved).reading
  expect reading.title == "switch box to outlet box"
  expect inches.plain(reading.summary()) == `18" down, 40" across, 5" out`
}

test "every wall's example has its numbers, once it has had help or passed" {
  wall = WallId { job: each(Job.all), number: each(1..=99) }
  for entry in [Entry.help, :pass] {
    var saved = nothing_saved()
    expect example_of(wall, saved).working is none
    saved.enter(wall, entry)
    expect example_of(wall, saved).working == wall.job.sheet(wall.number).working
  }
}

test "no wall passes unaided after an example has given its numbers" (
  history: List<(Bool, Entry)>,
) {
  (before, open) = (WallId { job: :offset, number: 12 }, WallId { job: :offset, number: 13 })
  var saved = nothing_saved(), was_told = false
  for (is_on_open, entry) in history {
    if example_of(before, saved).working is not none and not saved.record_of(before).has_passed {
      was_told = true
    }

    saved.enter(if is_on_open { open } else { before }, entry)
    expect not (was_told and saved.record_of(before) == :passed_unaided)
  }
}
