import test_tabs { css, open_tab }

import ./panels/steps { bend, cut, loose_fractions, mark, open_bench, run_tape, tally }
import ./rules/jobs { Job }
import ./rules/tape

with test_tabs

test "README.md's first wall passes just as it's shown" {
  set_time_limit(120s)
  tab = open_tab("/")
  run_tape(tab, "switch box", "outlet box")
  expect steps.readings(tab) == [`12" down, 36" across`]
  tab.click("Go to the bench")
  mark(tab, "7 3/8")
  steps.pull(tab, 93)
  cut(tab, "46")
  expect steps.sum(tab) == `7 3/8" straight + 7 5/16" curve + 31 5/16" straight = 46"`
  tab.click("Try it on the wall")
  expect tab.is_visible("It passes.") and tab.is_visible("This wall has been passed unaided.")
}

test "each job has its own wall" {
  tab = open_tab("/")
  expect tab.texts(css("h2")) == ["Job 1: Stub-up"]
  expect tab.count(css(".box")) == 2 and tab.count(css(".fixture.panel")) == 1
  tab.click("Three-bend saddle")
  expect tab.texts(css("h2")) == ["Job 4: Three-bend saddle"]
  expect tab.count(css(".fixture.drain")) == 1 and tab.count(css(".fixture.panel")) == 0
}

test "passes and scrap are counted once, and remembered" {
  tab = open_bench()
  cut(tab, "10")
  tab.click("Trial fit")
  tab.click("Start a new stick")
  tab.click("Scrap it")
  expect tally(tab) == "0 of 8 jobs passed · 0 walls unaided · 1 stick scrapped"
  bend(tab, "7 3/8", 93)
  cut(tab, "46")
  for name in ["Trial fit", "Mark & bend", "Trial fit", "Next job: Offset"] { tab.click(name) }
  tab.reload()
  expect tally(tab) == "1 of 8 jobs passed · 0 walls unaided · 1 stick scrapped"
  expect tab.is_visible("Stub-up, passed") and tab.is_visible("Job 2: Offset")
}

test "the keys on the help sheet work" {
  tab = open_tab("/")
  tab.press("?")
  expect tab.is_visible("Each job has 100 walls,") and tab.is_visible("To pass a wall unaided,")
  expect tab.is_visible("If you get stuck, open the example,")
  tab.click("Got it")
  tab.press("b")
  mark(tab, "10")
  expect tab.is_visible(`Mark 1 at 10"`)
  tab.press("ctrl+z")
  expect not tab.is_visible(`Mark 1 at 10"`)
  tab.press("m")
  expect tab.is_visible("Go to the bench")
}

test "every tip is on something that the keyboard can reach" {
  tab = open_bench()
  bend(tab, "12", 93)
  for name in ["Measure", "Mark & bend", "Trial fit"] {
    tab.click(name)
    expect tab.count(css("[data-tip]")) == tab.count(css(`[data-tip]:is(button, [tabindex="0"])`))
  }
}

test "every step fits in a window of any width" {
  set_time_limit(120s)
  tab = open_bench()
  tab.resize(360, 740)
  bend(tab, "12", 93)
  for name in ["Measure", "Mark & bend", "Trial fit"] {
    tab.click(name)
    for width in [280, 320, 600, 900, 901, 1280, 360] {
      tab.resize(width, 740)
      expect (name, width, tab.overflows_horizontally(css("html"))) == (name, width, false)
    }
  }
}

test "the last job's button is on the screen of a small phone" {
  tab = open_tab("/")
  tab.resize(320, 568)
  box = tab.bounding_box("The home run")
  expect box.x + box.width <= 320.0
}

test "the last job passes when it's done as its worked answer says" {
  set_time_limit(120s)
  tab = open_bench("The home run")
  bend(tab, "11 3/8", 93)
  bend(tab, "40 5/8", 48, roll: 90, lineup: ["Notch", "Red end"])
  bend(tab, "33 1/8", 24, roll: 270, lineup: ["Arrow", "Far end"])
  bend(tab, "48 1/8", 24, roll: 270, lineup: ["Arrow", "Red end"])
  bend(tab, "67 9/16", 93, lineup: ["Star", "Far end"])
  cut(tab, "77 1/8")
  tab.click("Trial fit")
  expect tab.is_visible("It passes.") and tab.has_text(css(".findings"), "Bends total 272°")
}

test "clicking and typing at random never breaks the page" {
  set_time_limit(120s)
  tab = open_bench(each("Stub-up", "Three-bend saddle"))
  bend(tab, "20", 47)
  tab.run_random_steps(60)
}

test "no length can be split between lines, at any step of any job" {
  set_time_limit(120s)
  tab = open_tab("/")
  job = each(Job.all)
  tab.click(job.title)
  for landmark in tape.landmarks(job.sheet(1))[1..] {
    run_tape(tab, job.sheet(1).wall.left.name, landmark.name)
  }

  tab.click("Show me the numbers")
  var loose = loose_fractions(tab)
  tab.click("Mark & bend")
  bend(tab, "7 3/8", 96)
  cut(tab, "100 1/16")
  cut(tab, "a bit less")
  tab.click(`Mark 1 at 7 3/8"`)
  loose += loose_fractions(tab)
  tab.click("Trial fit")
  expect loose + loose_fractions(tab) == []
}
