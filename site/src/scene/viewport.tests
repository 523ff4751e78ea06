import test_tabs { css, open_tab }
import ../panels/steps { coordinates, mark, open_bench }

with test_tabs

test "the keyboard can look closely at a box, as the wheel can" {
  tab = open_tab("/")
  for _ in 0..5 { tab.click("Zoom in") }
  expect not tab.is_visible("Tape at the switch box")
  for _ in 0..10 { tab.press_in(css(".scene"), "shift+left") }
  expect tab.is_visible("Tape at the switch box")
}

test "every picture slides each way from the keyboard, without turning" {
  (step, is_marked) =
    each(("Measure", false), ("Mark & bend", false), ("Mark & bend", true), ("Trial fit", false))
  tab = open_bench()
  if is_marked { mark(tab, "10") }
  tab.click(step)
  line = if step == "Measure" { ".route" } else { ".tube.red_tape .body" }
  for (key, move) in [
    ("left", [100.0, 0.0]),
    ("up", [0.0, 54.0]),
    ("right", [-100.0, 0.0]),
    ("down", [0.0, -54.0]),
  ] {
    before = coordinates(tab, line)
    tab.press_in(css(".scene"), "shift+{key}")
    after = coordinates(tab, line)
    expect not before.is_empty()
    for i, was in before { expect after[i].is_near(was + move[i % 2], 0.11) }
  }
}
