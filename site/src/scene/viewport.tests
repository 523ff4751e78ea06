import test_tabs { BrowserTab, css, open_tab }
import ../panels/steps { bend, coordinates, mark, open_bench }

with test_tabs

test "the keyboard can look closely at a box, as the wheel can" {
  tab = open_tab("/")
  for _ in 0..5 { tab.click("Zoom in") }
  expect not tab.is_visible("Tape at the switch box")
  for _ in 0..10 { tab.press_in(css(".scene"), "shift+left") }
  expect tab.is_visible("Tape at the switch box")
}

test "every picture slides each way from the keyboard, without turning" {
  (step, is_marked) =
    each(("Measure", false), ("Mark & bend", false), ("Mark & bend", true), ("Trial fit", false))
  tab = open_bench()
  if is_marked { mark(tab, "10") }
  tab.click(step)
  line = if step == "Measure" { ".route" } else { ".tube.red_tape .body" }
  for (key, move) in [
    ("left", [100.0, 0.0]),
    ("up", [0.0, 54.0]),
    ("right", [-100.0, 0.0]),
    ("down", [0.0, -54.0]),
  ] {
    before = coordinates(tab, line)
    tab.press_in(css(".scene"), "shift+{key}")
    after = coordinates(tab, line)
    expect not before.is_empty()
    for i, was in before { expect after[i].is_near(was + move[i % 2], 0.11) }
  }
}

// The control that has the focus is in the window, and either clear of the picture or part of it.
fn expect_focus_in_sight(tab: BrowserTab, window_height: Int) {
  (name, control) = (tab.name_of(css(":focus")), tab.bounding_box(css(":focus")))
  is_in_window = control.y >= -1.0 and control.y + control.height <= F64(window_height) + 1.0
  is_covered =
    tab.count(css(".viewport :focus")) == 0 and control.overlaps(tab.bounding_box(css(".viewport")))
  expect (name, is_in_window, is_covered) == (name, true, false)
}

test "on a phone, Shift+Tab brings each of the bender's controls out from under the picture" {
  set_time_limit(120s)
  (width, height) = each((320, 640), (390, 740))
  tab = open_tab("/")
  tab.resize(width, height)
  for name in ["Fresh wall", "Mark & bend"] { tab.click(name) }
  mark(tab, "10")
  tab.focus("Show me the numbers")
  while not tab.is_focused("Distance to mark") {
    tab.press("shift+tab")
    expect_focus_in_sight(tab, height)
  }
}

// At 600 by 600 pixels, the picture covers as much of the window as it ever does. The home run's
// debrief has the longest table.
test "at every step, each control is in sight when Tab or Shift+Tab comes to it" {
  set_time_limit(120s)
  (width, height) = each((320, 640), (600, 600))
  tab = open_bench("The home run")
  tab.resize(width, height)
  bend(tab, "19", 31)
  mark(tab, "31")
  step = each("Measure", "Mark & bend", "Trial fit")
  tab.click(step)
  tab.focus(css(".scene"))
  var count = 0
  while tab.count(css(".stage :focus")) == 1 {
    expect_focus_in_sight(tab, height)
    tab.press("tab")
    count += 1
  }

  expect count >= 6
  for _ in 0..count {
    tab.press("shift+tab")
    expect_focus_in_sight(tab, height)
  }

  expect tab.is_focused(css(".scene"))
}
