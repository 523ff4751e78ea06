import test_tabs { BrowserTab, css }
import ../rules/bender { Bend }
import ../rules/dice { WallNumber }
import ../rules/helpers
import ../rules/jobs { Job }
import ./steps { bend, coordinates, cut, open_bench, open_saved, open_wall }

with test_tabs

fn findings_on(tab: BrowserTab) -> List<Text> {
  tab.click("Try it on the wall")
  tab.texts(css(".findings li"))
}

test "a good stub passes" {
  tab = open_bench()
  bend(tab, "7 3/8", 93)
  cut(tab, "46")
  expect findings_on(tab) == [
    "Reaches both boxes, dead on.",
    "Clears every obstacle.",
    "Bends total 90°, and 120° is allowed.",
  ]
  expect tab.is_visible("It passes.") and tab.count(css(".trouble")) == 0
}

test "the pipe is drawn from one knockout to the other" {
  tab = open_bench("Kicked 90")
  bend(tab, "13 3/8", 93)
  bend(tab, "24 13/16", 31, roll: 90)
  cut(tab, "57 1/4")
  tab.click("Trial fit")
  drawn = coordinates(tab, ".shadows + .tube .body")
  left = coordinates(tab, ".fixture + .box .connector")
  right = coordinates(tab, ".box + .box .connector")
  for axis in 0..2 {
    expect drawn[axis].is_near(left[axis], 1.5)
    expect drawn[drawn.size - 2 + axis].is_near(right[axis], 1.5)
  }
}

test "a stub with no take-up deducted misses the box" {
  tab = open_bench()
  bend(tab, "12 3/8", 93)
  cut(tab, "46")
  expect findings_on(tab)[0] == `Misses the outlet box: 5" short, 5" too low.`
  expect tab.texts(css(".trouble")) == ["Missed"] and tab.is_visible("It doesn't pass yet.")
}

test "a straight stick runs into the heater" {
  tab = open_bench("Offset")
  expect findings_on(tab)[1] == `Hits the heater about 24" from the red end.`
  expect tab.texts(css(".trouble")) == ["Hits the heater", "Missed"]
  expect tab.count(css(".tube.scraped")) == 1
}

test "a pipe that fits but is over the allowance doesn't pass" {
  tab = open_bench("Offset")
  bend(tab, "10", 62)
  bend(tab, "16 7/16", 62, roll: 180)
  cut(tab, "56 1/2")
  tab.click("Trial fit")
  expect tab.texts(css(".findings li:not(.met)")) == ["Bends total 120°, and 100° is allowed."]
  expect tab.is_visible("It doesn't pass yet.")
}

// The curve starts 31 5/16 inches after the first one ends, and the run needs 30 11/16.
test "a miss says which way it's off, and by how much" {
  tab = open_bench("Back-to-back")
  bend(tab, "11 3/8", 93)
  bend(tab, "50", 93)
  cut(tab, "64 5/8")
  expect findings_on(tab)[0] == `Misses the switch box: 5/8" too far right.`
}

test "a stub of 82 degrees is 8 out of square" {
  tab = open_bench()
  bend(tab, "7 3/8", 85)
  expect findings_on(tab)[0].ends_with("too low, 8° out of square.")
}

// `texts` gives every kind of space as a plain one, and `screen` doesn't.
test "no line can end inside the lengths of a miss, and they fit on a small phone" {
  tab = open_bench()
  tab.resize(each(1280, 320), 800)
  bend(tab, "7 3/8", 94)
  tab.click("Trial fit")
  expect tab.screen().contains("73\u{a0}15/16\" too long, 1\u{a0}13/16\" too high.")
  expect not tab.overflows_horizontally(css("html"))
}

// A trial of these bends, on a wall that has had no other work.
fn try_on(job: Job, bends: [Bend], length: Str, number: WallNumber = 1) -> BrowserTab {
  tab = open_saved([(WallId { job, number }, :pipe(helpers.piece(bends, cut: length)))])
  tab.click(job.title)
  open_wall(tab, number)
  tab.click("Trial fit")
  tab
}

// The reach is ticked, and the only cross is for this hit, which the picture shows too.
fn expect_only_hit(tab: BrowserTab, obstacle: Str, distances: [Int]) {
  expect tab.texts(css(".findings .met"))[0].starts_with("Reaches both boxes")
  [crossed] = tab.texts(css(".findings li:not(.met)")) else panic("there should be one cross")
  expect distances.any(it => crossed == "Hits the {obstacle} about {it}\" from the red end.")
  expect tab.texts(css(".trouble")) == ["Hits the {obstacle}"] and tab.count(css(".miss")) == 0
  expect tab.count(css(".tube.scraped")) > 0 and tab.is_visible("It doesn't pass yet.")
}

test "a home run whose saddle is 3 inches late reaches both boxes, and hits the drain" {
  set_time_limit(120s)
  var bends = Job.home_run.sheet(1).worked_pipe.bends
  for i, at in ["36 1/8", "43 5/8", "51 1/8"] { bends[i + 1].mark = helpers.length(at) }
  expect_only_hit(try_on(:home_run, bends, "77 1/8"), "drain", [38, 39])
}

test "a home run whose saddle faces the wall reaches both boxes, and hits the wall" {
  set_time_limit(120s)
  worked_pipe = Job.home_run.sheet(2).worked_pipe
  bends = worked_pipe.bends.map(it => Bend { ..it, roll: (360 - it.roll) % 360 })
  expect_only_hit(try_on(:home_run, bends, show(worked_pipe.length), number: 2), "wall", [
    31, 32, 33,
  ])
}

test "a back-to-back that's too low hits the window, and the repaired pipe is said to be turned round" {
  set_time_limit(120s)
  bends = [helpers.bend("8 3/8", 93), helpers.bend("51 7/16", 93, lineup: helpers.on_star)]
  tab = try_on(:back_to_back, bends, "58")
  expect_only_hit(tab, "window", [17])
  expect tab.texts(css(".debrief p")) == [
    "The bends are good, but the length isn't.",
    `Cut to 66 1/8", which is 8 1/8" longer than this piece.`,
    "The pipe that would pass is turned round, with its red end at the other box from yours.",
  ]
  expect tab.texts(css(".laid-flat h3")) == [`A pipe that would pass, cut to 66 1/8"`]
  expect tab.texts(css("tbody tr > :first-child")) == [`1 at 8 3/8"`, `2 at 51 7/16"`]
}

test "an offset that's too short to reach is held as it was meant to go" {
  set_time_limit(120s)
  tab = try_on(:offset, Job.offset.sheet(1).worked_pipe.bends, "53")
  expect tab.texts(css(".findings li"))[..2]
    == [`Misses the thermostat box: 2 1/2" short.`, "Clears every obstacle."]
  expect tab.texts(css(".debrief p")) == [
    "The bends are good, but the length isn't.",
    `Cut to 55 1/2", which is 2 1/2" longer than this piece.`,
  ]
}
