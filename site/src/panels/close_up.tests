import test_tabs { BrowserTab, css, wait }
import ./steps { bend, mark, open_bench }

with test_tabs

// Drags the grip to straight above the pivot, which is a pull of 30 degrees.
fn hold_upright() -> BrowserTab {
  tab = open_bench()
  mark(tab, "10")
  tab.point_at(css(".grip"), 18.0, 18.0)
  tab.pointer_down()
  tab.point_at(css(".scene"), 500.0, 40.0)
  expect tab.texts(css(".gauge > *")) == [`Mark 1 · 10"`, "30°", "will spring back to 29°"]
  tab
}

test "letting go of the handle makes the bend" {
  tab = hold_upright()
  expect tab.is_visible("0° of 120° allowed")
  tab.pointer_up()
  expect tab.is_visible("29° of 120° allowed") and tab.is_visible("sprang back from 30°")
}

test "escape calls a pull off" {
  tab = hold_upright()
  tab.press("escape")
  tab.pointer_up()
  expect tab.is_visible("0° of 120° allowed") and tab.is_visible("not bent yet")
}

test "undoing in the middle of the swing straightens the pipe at once" {
  tab = open_bench()
  mark(tab, "10")
  straight = tab.attribute(css(".tube.steel .body"), "points")
  steps.pull(tab, 93)
  wait(300ms)
  expect tab.attribute(css(".tube.steel .body"), "points") != straight
  tab.click("Undo")
  expect tab.attribute(css(".tube.steel .body"), "points") == straight
}

test "a shaky click on the edge of the grip bends nothing" {
  tab = open_bench()
  mark(tab, "10")
  tab.point_at(css(".grip"), 31.0, 14.0)
  tab.pointer_down()
  tab.point_at(css(".grip"), 32.0, 14.0)
  tab.pointer_up()
  expect tab.is_visible("not bent yet") and tab.count(css(".toast")) == 0
}

test "a touch that the browser takes over bends nothing" {
  tab = open_bench()
  mark(tab, "10")
  tab.finger_down(css(".grip"), 18.0, 18.0)
  tab.finger_move(css(".scene"), 500.0, 40.0)
  expect tab.is_visible("will spring back to 29°")
  tab.cancel_touch()
  expect tab.is_visible("not bent yet")
}
