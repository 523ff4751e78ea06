// Getting to a wall: by the chart, Fresh wall or Next job.
import test_tabs { css, open_tab }
import ./app
import ./panels/steps {
  bend, charted, cut, fresh_wall, mark, numbers, open_saved, open_wall, readings, run_tape, sum,
  tally, try_stub, wall_shown,
}
import ./rules/apprentice
import ./rules/inches
import ./rules/progress { Entry, WallId }

with test_tabs

test "a pass offers a fresh wall, which opens bare at Measure, and the same pipe fails there" {
  set_time_limit(120s)
  tab = open_tab("/")
  run_tape(tab, "switch box", "outlet box")
  expect readings(tab) == [`12" down, 36" across`]
  route = tab.attribute(css(".route"), "points")
  try_stub(tab, "7 3/8", 93, "46")
  expect tab.is_visible("It passes.") and wall_shown(tab) == "Wall 1"
  tab.click(css(".stage button", text: "Fresh wall"))
  expect wall_shown(tab) == "Wall 2" and tab.is_visible("Measure the wall")
  expect tab.count(css(".measurements dd")) == 0 and tab.attribute(css(".route"), "points") != route
  tab.click("Mark & bend")
  expect sum(tab) == `120" straight = 120"`
    and tab.is_disabled("Undo")
    and wall_shown(tab) == "Wall 2"
  try_stub(tab, "7 3/8", 93, "46")
  expect tab.is_visible("It doesn't pass yet.")
  expect tab.count(css(".stage button", text: "Fresh wall")) == 0
}

test "each tab keeps its own wall for each job, through a reload" {
  (first, second) = (open_tab("/"), open_tab("/"))
  for _ in 0..2 { fresh_wall(first) }
  first.click("Offset")
  expect wall_shown(first) == "Wall 1"
  fresh_wall(first)
  for tab in [first, second] { tab.reload() }
  expect (wall_shown(first), wall_shown(second)) == ("Wall 2", "Wall 1")
  first.click("Stub-up")
  expect wall_shown(first) == "Wall 3"
}

test "with no other untouched wall, Fresh wall says so and changes nothing" {
  tab = open_saved(List.filled_by(99, i => (WallId { job: :stub, number: i + 2 }, Entry.help)))
  tab.click("Mark & bend")
  if each(false, true) { mark(tab, "10") }
  could_undo = not tab.is_disabled("Undo")
  fresh_wall(tab)
  expect tab.is_visible("This job has no other untouched wall.") and wall_shown(tab) == "Wall 1"
  expect tab.is_visible("Try it on the wall") and tab.is_disabled("Undo") != could_undo
}

test "Fresh wall goes round past begun walls, and changing walls loses nothing" {
  set_time_limit(120s)
  tab = open_tab("/")
  tab.click("Offset")
  open_wall(tab, 100)
  tab.click("Mark & bend")
  mark(tab, "10")
  open_wall(tab, 1)
  run_tape(tab, "outlet box", "thermostat box")
  expect readings(tab) == [`6" up, 54" across`]
  open_wall(tab, 2)
  open_wall(tab, 99)
  for name in ["Wall 2", "Wall 3"] {
    fresh_wall(tab)
    expect wall_shown(tab) == name
    tab.click("Mark & bend")
    tab.press("ctrl+z")
    expect tab.is_disabled("Undo") and sum(tab) == `120" straight = 120"`
  }

  expect charted(tab, "begun") == ["1", "100"] and charted(tab, "untouched").size == 98
  expect tally(tab).ends_with("0 sticks scrapped")
  open_wall(tab, 100)
  tab.click("Mark & bend")
  expect tab.is_visible(`Mark 1 at 10"`)
}

test "undo doesn't carry a pipe straight from one wall to the next" {
  tab = open_tab("/")
  tab.click("Mark & bend")
  for distance in ["10", "20"] { mark(tab, distance) }
  tab.click("Undo")
  fresh_wall(tab)
  tab.click("Mark & bend")
  expect tab.is_disabled("Undo") and tab.is_disabled("Redo")
}

test "Next job opens the wall that was last open there, and the last job has no next" {
  set_time_limit(120s)
  tab = open_tab("/")
  tab.click("Offset")
  open_wall(tab, 12)
  tab.click("Stub-up")
  try_stub(tab, "7 3/8", 93, "46")
  tab.click("Next job: Offset")
  expect tab.is_visible("Job 2: Offset") and wall_shown(tab) == "Wall 12"
  expect tab.is_visible("Measure the wall")

  for name in ["The home run", "Mark & bend", "Show me the numbers"] { tab.click(name) }
  orders = apprentice.read(:home_run, numbers(tab))
  for order in orders.bends {
    hook = if order.lineup.hook == :red { "Red end" } else { "Far end" }
    lineup = [order.lineup.symbol.label, hook]
    bend(tab, inches.show(order.mark), order.pull, roll: order.roll, lineup: lineup)
  }

  cut(tab, inches.show(orders.cut))
  tab.click("Trial fit")
  expect tab.is_visible("It passes.")
  expect tab.texts(css(".controls button")) == ["Fresh wall", "Back to the bench"]
}

test "the chart works from the keyboard" {
  tab = open_tab("/")
  tab.press_in("Chart of walls", "enter")
  expect tab.is_focused("Wall 1, untouched")
  for (pressed, number) in [
    ("up", 1), ("end", 100), ("up", 90), ("left", 89), ("home", 1), ("down", 11), ("right", 12),
  ] {
    tab.press(pressed)
    expect tab.is_focused("Wall {number}, untouched")
  }

  tab.press("tab")
  expect tab.is_focused("Close")
  tab.press("shift+tab")
  tab.press("enter")
  expect wall_shown(tab) == "Wall 12" and tab.is_focused("Chart of walls")
  tab.press("tab")
  tab.press("enter")
  expect wall_shown(tab) == "Wall 13"
}

test "the chart gives each standing its own sign, and fits a window of 320 pixels" {
  history = [(98, Entry.help), (99, :help), (99, :pass), (100, :pass)]
  tab = open_saved(history.map(((number, entry)) => (WallId { job: :stub, number }, entry)))
  tab.resize(320, 568)
  open_wall(tab, 100)
  expect not tab.overflows_horizontally(css("html"))
  tab.click("Chart of walls")
  for name in ["97, untouched", "98, begun", "99, passed", "100, passed unaided"] {
    box = tab.bounding_box("Wall {name}")
    expect box.width >= 24.0 and box.x + box.width <= 320.0
    expect not tab.overflows_horizontally("Wall {name}")
  }

  expect tab.count(css(".walls svg")) == 3 and not tab.overflows_horizontally(css(".wall-chart"))
  signs = [98, 99, 100].map(number => tab.attribute(css("#wall-{number} path:first-child"), "d"))
  expect Set.of(signs).size == 3
}
