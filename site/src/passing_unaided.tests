// What counts as help, and when a pass is unaided.
import test_tabs { css, open_tab }
import ./app
import ./panels/steps {
  bend, charted, clean, cut, fresh_wall, helped, mark, numbers, open_bench, open_wall, passed,
  passed_unaided, readings, run_tape, sum, tally, try_stub, wall_shown,
}
import ./rules/apprentice
import ./rules/inches

with test_tabs

test "a first pass with no help is unaided, and stays so whatever comes later" {
  set_time_limit(120s)
  tab = open_tab("/")
  run_tape(tab, "switch box", "outlet box")
  tab.click("Mark & bend")
  tab.click("How it's done")
  mark(tab, "10")
  for name in ["Undo", "Redo", "New stick", "Scrap it"] { tab.click(name) }
  expect tab.is_visible(clean)
  try_stub(tab, "7 3/8", 93, "46")
  expect tab.is_visible(passed_unaided)
  for name in ["Measure", "Show me the numbers"] { tab.click(name) }
  expect numbers(tab).size == 3 and tab.is_visible(passed_unaided)
  expect tally(tab) == "1 of 8 jobs passed · 1 wall unaided · 1 stick scrapped"
  fresh_wall(tab)
  expect tab.count(css(".paper ol")) == 0 and tab.is_visible(clean)
  try_stub(tab, "7 3/8", 93, "46")
  expect tab.is_visible(helped)
  open_wall(tab, 1)
  tab.click("Mark & bend")
  expect sum(tab).ends_with(`= 46"`) and tab.is_visible(`Mark 1 at 7 3/8"`)
  expect tab.is_visible(passed_unaided) and charted(tab, "passed unaided") == ["1"]
}

test "the keys undo and redo at the bench but not at Measure, and the pass is still unaided" {
  set_time_limit(120s)
  tab = open_bench()
  bend(tab, "7 3/8", 93)
  cut(tab, "46")
  tab.click("Measure")
  for key in ["ctrl+z", "b"] { tab.press(key) }
  expect sum(tab).ends_with(`= 46"`)
  tab.press("ctrl+z")
  expect sum(tab).ends_with(`= 120"`)
  tab.press("ctrl+shift+z")
  expect sum(tab).ends_with(`= 46"`)
  tab.press("t")
  expect tab.is_visible("It passes.") and tab.is_visible(passed_unaided)
}

test "one wall's worked pipe can pass unaided on another" {
  set_time_limit(120s)
  tab = open_tab("/")
  tab.click("Four-bend saddle")
  open_wall(tab, 15)
  tab.click("Mark & bend")
  for (distance, roll) in [("10 1/8", 0), ("19 5/8", 180), ("36 5/8", 180), ("46 1/8", 0)] {
    bend(tab, distance, 31, roll: roll)
  }

  cut(tab, "59 1/8")
  tab.click("Trial fit")
  expect tab.texts(css(".findings li"))[0] == `Reaches both boxes, 3/16" from dead on.`
  expect wall_shown(tab) == "Wall 15" and tab.is_visible(passed_unaided)
}

test "leaving a trial for another wall or job gives that one no help" {
  tab = open_tab("/")
  try_stub(tab, "7 3/8", each(93, 100), "46")
  match each(0..3) {
    0 => fresh_wall(tab)
    1 => open_wall(tab, 50)
    else => tab.click("Offset")
  }

  expect tab.is_visible("Measure the wall") and tab.is_visible(clean)
}

test "the numbers are help wherever they're opened, and are hidden when a wall opens again" {
  tab = open_tab("/")
  tab.click(each("Measure", "Mark & bend"))
  tab.press_in("Show me the numbers", "enter")
  expect numbers(tab).size == 3 and tab.is_visible(helped)
  open_wall(tab, 1)
  expect tab.count(css(".paper ol")) == 0 and tab.is_visible(helped)
}

// The mark is 4 5/8" less than the drop, and the cut is 2" less than both readings.
test "wall 37 is the same in another browser, and passing it gives the job its tick" {
  (tab, other) = (open_tab("/"), open_tab("/", browser: "another"))
  for one in [tab, other] {
    open_wall(one, 37)
    run_tape(one, "switch box", "outlet box")
    expect readings(one) == [`18 3/8" down, 32 1/2" across`]
  }

  tab.click("Show me the numbers")
  expect numbers(tab) == [
    `The stub is 18 3/8" + 3/8". Take off 5", and mark 13 3/4".`,
    "Arrow on the mark, hook toward the red end, rolled to 0°. Pull to 93° to keep 90°.",
    `Cut to 18 3/8" + 32 1/2" - 2" = 48 7/8".`,
  ]
  try_stub(tab, "13 3/4", 93, "48 7/8")
  expect tab.is_visible("It passes.") and tab.is_visible("Stub-up, passed")
  expect charted(tab, "passed") == ["37"] and charted(tab, "untouched").has("1")
}

test "a debrief is help, which a new stick and a reload don't take back" {
  set_time_limit(120s)
  tab = open_tab("/")
  open_wall(tab, 37)
  try_stub(tab, "13 3/4", 100, "48 7/8")
  expect tab.texts(css(".headline")) == ["Bend 1 is 7° over."] and tab.is_visible(helped)
  expect tab.texts(css(".laid-flat h3")) == [`A pipe that would pass, cut to 48 7/8"`]
  expect tab.texts(css("tbody tr > :first-child")) == [`1 at 13 3/4"`]
  for name in ["Start a new stick", "Scrap it"] { tab.click(name) }
  tab.reload()
  try_stub(tab, "13 3/4", 93, "48 7/8")
  expect tab.is_visible("It passes.") and tab.is_visible(passed)
  expect tally(tab) == "1 of 8 jobs passed · 0 walls unaided · 1 stick scrapped"
  fresh_wall(tab)
  expect wall_shown(tab) == "Wall 38" and tab.is_visible(clean)
}

test "a pipe that's undone to a good one after its debrief doesn't pass unaided" {
  tab = open_tab("/")
  tab.click("Mark & bend")
  bend(tab, "7 3/8", 93)
  for length in ["46", "40"] { cut(tab, length) }
  tab.click("Trial fit")
  tab.press("ctrl+z")
  expect tab.is_visible("It passes.") and tab.is_visible(passed)
}

test "help in one tab counts in another, which stays on its own wall" {
  set_time_limit(120s)
  (first, second) = (open_tab("/"), open_tab("/"))
  for tab in [first, second] {
    tab.click("Kicked 90")
    open_wall(tab, 5)
  }

  first.click("Show me the numbers")
  orders = apprentice.read(:kick, numbers(first))
  first.click("Show me the numbers")
  expect first.count(css(".paper ol")) == 0
  open_wall(first, 6)
  expect wall_shown(second) == "Wall 5" and second.is_visible(helped)
  second.reload()
  expect wall_shown(second) == "Wall 5" and second.is_visible(helped)

  // The two tabs take turns at their own walls.
  for tab in [first, second] { tab.click("Mark & bend") }
  for i, order in orders.bends {
    bend(second, inches.show(order.mark), order.pull, roll: order.roll)
    mark(first, "{i + 1}")
  }

  cut(second, inches.show(orders.cut))
  second.click("Trial fit")
  expect second.is_visible("It passes.") and second.is_visible(passed)
  expect first.is_visible(clean) and first.is_visible(`Mark 2 at 2"`)
  expect sum(first) == `120" straight = 120"`
}

test "help on another wall in another tab empties Undo, but leaves the pipe to pass unaided" {
  set_time_limit(120s)
  first = open_tab("/")
  open_wall(first, 2)
  first.click("Mark & bend")
  bend(first, "11 1/8", 93)
  expect first.is_enabled("Undo")
  second = open_tab("/")
  second.click("Show me the numbers")
  expect wall_shown(second) == "Wall 1" and second.is_visible(helped)
  expect first.is_disabled("Undo") and first.is_visible(clean)
  expect sum(first).starts_with(`11 1/8" straight + 7 5/16" curve`)
  cut(first, "56 1/8")
  first.click("Trial fit")
  expect first.is_visible(passed_unaided)
}
