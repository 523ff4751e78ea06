import test_tabs { css, open_tab }

import ./panels/steps { bend, cut, mark, open_bench }

with test_tabs

test "each job has its own wall" {
  tab = open_tab("/")
  expect tab.texts(css("h2")) == ["Job 1: Stub-up"]
  expect tab.count(css(".box")) == 2 and tab.count(css(".fixture.panel")) == 1
  tab.click("Three-bend saddle")
  expect tab.texts(css("h2")) == ["Job 4: Three-bend saddle"]
  expect tab.count(css(".fixture.drain")) == 1 and tab.count(css(".fixture.panel")) == 0
}

test "passes and scrap are counted once, and remembered" {
  tab = open_bench()
  cut(tab, "10")
  tab.click("Trial fit")
  tab.click("Start a new stick")
  tab.click("Scrap it")
  expect tab.texts(css(".tally")) == ["0 of 8 jobs passed · 1 stick scrapped"]
  bend(tab, "7 3/8", 93)
  cut(tab, "46")
  for name in ["Trial fit", "Mark & bend", "Trial fit", "Next job: Offset"] { tab.click(name) }
  tab.reload()
  expect tab.texts(css(".tally")) == ["1 of 8 jobs passed · 1 stick scrapped"]
  expect tab.is_visible("Stub-up, passed") and tab.is_visible("Job 2: Offset")
}

test "the keys on the help sheet work" {
  tab = open_tab("/")
  tab.press("?")
  tab.click("Got it")
  tab.press("b")
  mark(tab, "10")
  expect tab.is_visible(`Mark 1 at 10"`)
  tab.press("ctrl+z")
  expect not tab.is_visible(`Mark 1 at 10"`)
  tab.press("m")
  expect tab.is_visible("Go to the bench")
}

test "every step fits on a phone" {
  tab = open_bench()
  tab.resize(360, 740)
  bend(tab, "12", 93)
  for name in ["Measure", "Mark & bend", "Trial fit"] {
    tab.click(name)
    expect not tab.overflows_horizontally(css("html"))
  }
}
