import test_tabs { BrowserTab, css }
import ./steps { bend, coordinates, cut, open_bench }

with test_tabs

fn findings_on(tab: BrowserTab) -> List<Text> {
  tab.click("Try it on the wall")
  tab.texts(css(".findings li"))
}

test "a good stub passes" {
  tab = open_bench()
  bend(tab, "7 3/8", 93)
  cut(tab, "46")
  expect findings_on(tab) == [
    "Reaches both boxes, dead on.",
    "Clears every obstacle.",
    "Bends total 90°, and 120° is allowed.",
  ]
  expect tab.is_visible("It passes.") and tab.count(css(".trouble")) == 0
}

test "the pipe is drawn from one knockout to the other" {
  tab = open_bench("Kicked 90")
  bend(tab, "13 3/8", 93)
  bend(tab, "24 13/16", 31, roll: 90)
  cut(tab, "57 1/4")
  tab.click("Trial fit")
  drawn = coordinates(tab, ".shadows + .tube .body")
  left = coordinates(tab, ".fixture + .box .connector")
  right = coordinates(tab, ".box + .box .connector")
  for axis in 0..2 {
    expect drawn[axis].is_near(left[axis], 1.5)
    expect drawn[drawn.size - 2 + axis].is_near(right[axis], 1.5)
  }
}

test "a stub with no take-up deducted misses the box" {
  tab = open_bench()
  bend(tab, "12 3/8", 93)
  cut(tab, "46")
  expect findings_on(tab)[0] == `Misses the outlet box: 5" short, 5" too low.`
  expect tab.texts(css(".trouble")) == ["Missed"] and tab.is_visible("It doesn't pass yet.")
}

test "a straight stick runs into the heater" {
  tab = open_bench("Offset")
  expect findings_on(tab)[1] == `Hits the heater about 24" from the red end.`
  expect tab.texts(css(".trouble")) == ["Hits the heater", "Missed"]
  expect tab.count(css(".tube.scraped")) == 1
}

test "a pipe that fits but is over the allowance doesn't pass" {
  tab = open_bench("Offset")
  bend(tab, "10", 62)
  bend(tab, "16 7/16", 62, roll: 180)
  cut(tab, "56 1/2")
  tab.click("Trial fit")
  expect tab.texts(css(".findings li:not(.met)")) == ["Bends total 120°, and 100° is allowed."]
  expect tab.is_visible("It doesn't pass yet.")
}

// The curve starts 31 5/16 inches after the first one ends, and the run needs 30 11/16.
test "a miss says which way it's off, and by how much" {
  tab = open_bench("Back-to-back")
  bend(tab, "11 3/8", 93)
  bend(tab, "50", 93)
  cut(tab, "64 5/8")
  expect findings_on(tab)[0] == `Misses the switch box: 5/8" too far right.`
}

test "a stub of 82 degrees is 8 out of square" {
  tab = open_bench()
  bend(tab, "7 3/8", 85)
  expect findings_on(tab)[0].ends_with("too low, 8° out of square.")
}

// `texts` gives every kind of space as a plain one, and `screen` doesn't.
test "no line can end inside the lengths of a miss, and they fit on a small phone" {
  tab = open_bench()
  tab.resize(each(1280, 320), 800)
  bend(tab, "7 3/8", 94)
  tab.click("Trial fit")
  expect tab.screen().contains("73\u{a0}15/16\" too long, 1\u{a0}13/16\" too high.")
  expect not tab.overflows_horizontally(css("html"))
}
