import test_tabs { css }
import ./steps { bend, cut, mark, open_bench, pull, sum, tally }

with test_tabs

test "marks are numbered from the red end, and can be measured from each other" {
  tab = open_bench()
  mark(tab, "20")
  mark(tab, "7 3/8")
  tab.type("Measured from", "from mark 2")
  mark(tab, "12.5")
  for name in [`Mark 1 at 7 3/8"`, `Mark 2 at 20"`, `Mark 3 at 32 1/2"`] {
    expect tab.is_visible(name)
  }
}

test "clicking the pipe marks it under the pointer" {
  tab = open_bench()
  cut(tab, "50")
  box = tab.bounding_box(css(".stick"))
  tab.point_at(css(".stick"), box.width / 4.0, 8.0)
  tab.pointer_down()
  tab.pointer_up()
  expect tab.is_visible(`Mark 1 at 12 1/2"`)
}

test "a mistake is explained, and what was typed is left to mend" {
  tab = open_bench()
  cut(tab, "40")
  mark(tab, "seven")
  expect tab.is_visible("Write inches from 0 to 120, such as 7\u{a0}3/8 or 7.375.")
  mark(tab, "41")
  expect tab.is_visible("That's past the end of the pipe.")
    and tab.value("Distance to mark") == "41"
  cut(tab, "50")
  expect tab.is_visible("A saw can only make it shorter.")
  expect sum(tab) == `40" straight = 40"`
}

test "the saw has to leave the whole curve, and a place can't be marked twice" {
  tab = open_bench()
  bend(tab, "7 3/8", 93)
  cut(tab, "0")
  expect tab.is_visible("That would leave no pipe.")
  cut(tab, "14 5/8")
  expect tab.is_visible("Cut beyond the last bend and its mark.")
  mark(tab, "7.375")
  expect tab.is_visible("There's a mark there already.") and sum(tab).ends_with(`= 120"`)
  cut(tab, "14 11/16")
  expect sum(tab) == `7 3/8" straight + 7 5/16" curve + 0" straight = 14 11/16"`
}

test "the pencil can measure from the back of a bend once that keeps 85°" {
  tab = open_bench()
  origins = css(`[aria-label="Measured from"] option`)
  bend(tab, "10", 87)
  expect tab.is_visible("84° of 120° allowed")
  expect tab.texts(origins) == ["from the red end", "from mark 1"]
  pull(tab, 88)
  expect tab.texts(origins) == ["from the red end", "from mark 1", "from back of bend 1"]
  tab.type("Measured from", "from back of bend 1")
  mark(tab, "20")
  expect tab.is_visible(`Mark 2 at 31 7/8"`) and tab.value("Measured from") == "the red end"
}

test "a cut can be undone and redone, and outlasts a reload" {
  tab = open_bench()
  cut(tab, "46")
  tab.click("Undo")
  expect sum(tab) == `120" straight = 120"` and tab.is_disabled("Undo")
  tab.click("Redo")
  tab.reload()
  tab.click("Mark & bend")
  expect sum(tab) == `46" straight = 46"`
}

test "each job has its own pipe, and undo doesn't carry one to another" {
  tab = open_bench()
  cut(tab, "46")
  tab.click("Offset")
  tab.click("Mark & bend")
  expect sum(tab) == `120" straight = 120"` and tab.is_disabled("Undo")
}

test "two tabs work on the same pipe, and neither can undo the other" {
  (first, second) = (open_bench(), open_bench())
  mark(first, "10")
  cut(second, "46")
  expect second.is_visible(`Mark 1 at 10"`)
  expect sum(first) == `46" straight = 46"` and first.is_disabled("Undo")
}

test "scrapping asks first" {
  tab = open_bench()
  cut(tab, "46")
  tab.click("New stick")
  tab.press("escape")
  expect sum(tab) == `46" straight = 46"`
  tab.click("New stick")
  tab.click("Scrap it")
  expect sum(tab) == `120" straight = 120"` and tab.is_disabled("New stick")
}

test "a pipe that another tab changes while the question is open isn't scrapped" {
  (first, second) = (open_bench(), open_bench())
  mark(first, "10")
  first.click("New stick")
  cut(second, "46")
  first.click("Scrap it")
  expect sum(first) == `46" straight = 46"` and first.is_visible(`Mark 1 at 10"`)
  expect tally(first) == "0 of 8 jobs passed · 0 walls unaided · 0 sticks scrapped"
}

test "the bench still works when nothing can be saved" {
  tab = open_bench()
  tab.set_storage_full(true)
  mark(tab, "10")
  cut(tab, "46")
  expect sum(tab) == `46" straight = 46"` and tab.is_visible(`Mark 1 at 10"`)
}

test "the length under the pointer isn't cut by either edge of a scrolled tape" {
  set_time_limit(120s)
  tab = open_bench()
  tab.resize(320, 640)
  tab.scroll_by(css(".scroller"), each(0.0, 120.0, 999.0), 0.0)
  (frame, stick) = (tab.bounding_box(css(".scroller")), tab.bounding_box(css(".stick")))
  (left, right) = (max(frame.x, stick.x), min(frame.x + frame.width, stick.x + stick.width))
  for x in [left + 2.0, (left + right) / 2.0, right - 2.0] {
    tab.point_at(css(".scroller"), x - frame.x, stick.y - frame.y + 8.0)
    label = tab.bounding_box(css(".strip .tag"))
    expect frame.x <= label.x and label.x + label.width <= frame.x + frame.width
    expect label.x - 4.0 <= x <= label.x + label.width + 4.0
  }
}
