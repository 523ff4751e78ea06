// Choosing walls and passing them, as a person does it on the page.
import test_tabs { BrowserTab, css, open_tab }
import ./app
import ./panels/steps {
  bend, charted, clean, cut, fresh_wall, helped, mark, numbers, open_bench, open_saved, open_stored,
  open_wall, passed, passed_unaided, readings, run_tape, sum, tally, try_stub, wall_shown,
}
import ./rules/apprentice
import ./rules/inches
import ./rules/jobs { Job }
import ./rules/progress { Entry, WallId }

with test_tabs

// The page wrote this when each job had one wall.
const old_save = `{"jobs":[["stub",{"pipe":{"length":736,"marks":[118],"bends":[{"mark":118,"lineup":{"symbol":"arrow","hook":"red"},"roll":0,"pull":93}]},"spans":[],"has_passed":true}],["offset",{"pipe":{"length":1920,"marks":[144],"bends":[]},"spans":[{"from":0,"to":1}],"has_passed":false}]],"scrapped":2}`

test "work from before there were a hundred walls is kept, also once new work is saved" {
  set_time_limit(120s)
  tab = open_stored("logbook", old_save)
  tab.click("Kicked 90")
  tab.click("Mark & bend")
  mark(tab, "10")
  tab.reload()
  expect tally(tab) == "1 of 8 jobs passed · 0 walls unaided · 2 sticks scrapped"
  tab.click("Stub-up, passed")
  tab.click("Mark & bend")
  expect tab.is_visible(`Mark 1 at 7 3/8"`) and sum(tab).ends_with(`= 46"`)
  expect tab.is_visible(passed)
  tab.click("Offset")
  expect readings(tab) == [`6" up, 54" across`]
  tab.click("Mark & bend")
  expect tab.is_visible(`Mark 1 at 9"`) and tab.is_visible(helped)
  tab.click("Back-to-back")
  expect tab.is_visible(clean)
}

test "a pass offers a fresh wall, which opens bare at Measure, and the same pipe fails there" {
  set_time_limit(120s)
  tab = open_tab("/")
  run_tape(tab, "switch box", "outlet box")
  expect readings(tab) == [`12" down, 36" across`]
  route = tab.attribute(css(".route"), "points")
  try_stub(tab, "7 3/8", 93, "46")
  expect tab.is_visible("It passes.") and wall_shown(tab) == "Wall 1"
  tab.click(css(".stage button", text: "Fresh wall"))
  expect wall_shown(tab) == "Wall 2" and tab.is_visible("Measure the wall")
  expect tab.count(css(".measurements dd")) == 0 and tab.attribute(css(".route"), "points") != route
  tab.click("Mark & bend")
  expect sum(tab) == `120" straight = 120"`
    and tab.is_disabled("Undo")
    and wall_shown(tab) == "Wall 2"
  try_stub(tab, "7 3/8", 93, "46")
  expect tab.is_visible("It doesn't pass yet.")
  expect tab.count(css(".stage button", text: "Fresh wall")) == 0
}

test "each tab keeps its own wall for each job, through a reload" {
  (first, second) = (open_tab("/"), open_tab("/"))
  for _ in 0..2 { fresh_wall(first) }
  first.click("Offset")
  expect wall_shown(first) == "Wall 1"
  fresh_wall(first)
  for tab in [first, second] { tab.reload() }
  expect (wall_shown(first), wall_shown(second)) == ("Wall 2", "Wall 1")
  first.click("Stub-up")
  expect wall_shown(first) == "Wall 3"
}

test "with no other untouched wall, Fresh wall says so and changes nothing" {
  tab = open_saved(List.filled_by(99, i => (WallId { job: :stub, number: i + 2 }, Entry.help)))
  tab.click("Mark & bend")
  if each(false, true) { mark(tab, "10") }
  could_undo = not tab.is_disabled("Undo")
  fresh_wall(tab)
  expect tab.is_visible("This job has no other untouched wall.") and wall_shown(tab) == "Wall 1"
  expect tab.is_visible("Try it on the wall") and tab.is_disabled("Undo") != could_undo
}

test "Fresh wall goes round past begun walls, and changing walls loses nothing" {
  set_time_limit(120s)
  tab = open_tab("/")
  tab.click("Offset")
  open_wall(tab, 100)
  tab.click("Mark & bend")
  mark(tab, "10")
  open_wall(tab, 1)
  run_tape(tab, "outlet box", "thermostat box")
  expect readings(tab) == [`6" up, 54" across`]
  open_wall(tab, 2)
  open_wall(tab, 99)
  for name in ["Wall 2", "Wall 3"] {
    fresh_wall(tab)
    expect wall_shown(tab) == name
    tab.click("Mark & bend")
    tab.press("ctrl+z")
    expect tab.is_disabled("Undo") and sum(tab) == `120" straight = 120"`
  }

  expect charted(tab, "begun") == ["1", "100"] and charted(tab, "untouched").size == 98
  expect tally(tab).ends_with("0 sticks scrapped")
  open_wall(tab, 100)
  tab.click("Mark & bend")
  expect tab.is_visible(`Mark 1 at 10"`)
}

test "undo doesn't carry a pipe straight from one wall to the next" {
  tab = open_tab("/")
  tab.click("Mark & bend")
  for distance in ["10", "20"] { mark(tab, distance) }
  tab.click("Undo")
  fresh_wall(tab)
  tab.click("Mark & bend")
  expect tab.is_disabled("Undo") and tab.is_disabled("Redo")
}

test "Next job opens the wall that was last open there, and the last job has no next" {
  set_time_limit(120s)
  tab = open_tab("/")
  tab.click("Offset")
  open_wall(tab, 12)
  tab.click("Stub-up")
  try_stub(tab, "7 3/8", 93, "46")
  tab.click("Next job: Offset")
  expect tab.is_visible("Job 2: Offset") and wall_shown(tab) == "Wall 12"
  expect tab.is_visible("Measure the wall")

  for name in ["The home run", "Mark & bend", "Show me the numbers"] { tab.click(name) }
  orders = apprentice.read(:home_run, numbers(tab))
  for order in orders.bends {
    hook = if order.lineup.hook == :red { "Red end" } else { "Far end" }
    lineup = [order.lineup.symbol.label, hook]
    bend(tab, inches.show(order.mark), order.pull, roll: order.roll, lineup: lineup)
  }

  cut(tab, inches.show(orders.cut))
  tab.click("Trial fit")
  expect tab.is_visible("It passes.")
  expect tab.texts(css(".controls button")) == ["Fresh wall", "Back to the bench"]
}

test "the chart works from the keyboard" {
  tab = open_tab("/")
  tab.press_in("Chart of walls", "enter")
  expect tab.is_focused("Wall 1, untouched")
  for (pressed, number) in [
    ("up", 1), ("end", 100), ("up", 90), ("left", 89), ("home", 1), ("down", 11), ("right", 12),
  ] {
    tab.press(pressed)
    expect tab.is_focused("Wall {number}, untouched")
  }

  tab.press("tab")
  expect tab.is_focused("Close")
  tab.press("shift+tab")
  tab.press("enter")
  expect wall_shown(tab) == "Wall 12" and tab.is_focused("Chart of walls")
  tab.press("tab")
  tab.press("enter")
  expect wall_shown(tab) == "Wall 13"
}

test "the chart gives each standing its own sign, and fits a window of 320 pixels" {
  history = [(98, Entry.help), (99, :help), (99, :pass), (100, :pass)]
  tab = open_saved(history.map(((number, entry)) => (WallId { job: :stub, number }, entry)))
  tab.resize(320, 568)
  open_wall(tab, 100)
  expect not tab.overflows_horizontally(css("html"))
  tab.click("Chart of walls")
  for name in ["97, untouched", "98, begun", "99, passed", "100, passed unaided"] {
    box = tab.bounding_box("Wall {name}")
    expect box.width >= 24.0 and box.x + box.width <= 320.0
    expect not tab.overflows_horizontally("Wall {name}")
  }

  expect tab.count(css(".walls svg")) == 3 and not tab.overflows_horizontally(css(".wall-chart"))
  signs = [98, 99, 100].map(number => tab.attribute(css("#wall-{number} path:first-child"), "d"))
  expect Set.of(signs).size == 3
}

test "a first pass with no help is unaided, and stays so whatever comes later" {
  set_time_limit(120s)
  tab = open_tab("/")
  run_tape(tab, "switch box", "outlet box")
  tab.click("Mark & bend")
  tab.click("How it's done")
  mark(tab, "10")
  for name in ["Undo", "Redo", "New stick", "Scrap it"] { tab.click(name) }
  expect tab.is_visible(clean)
  try_stub(tab, "7 3/8", 93, "46")
  expect tab.is_visible(passed_unaided)
  for name in ["Measure", "Show me the numbers"] { tab.click(name) }
  expect numbers(tab).size == 3 and tab.is_visible(passed_unaided)
  expect tally(tab) == "1 of 8 jobs passed · 1 wall unaided · 1 stick scrapped"
  fresh_wall(tab)
  expect tab.count(css(".paper ol")) == 0 and tab.is_visible(clean)
  try_stub(tab, "7 3/8", 93, "46")
  expect tab.is_visible(helped)
  open_wall(tab, 1)
  tab.click("Mark & bend")
  expect sum(tab).ends_with(`= 46"`) and tab.is_visible(`Mark 1 at 7 3/8"`)
  expect tab.is_visible(passed_unaided) and charted(tab, "passed unaided") == ["1"]
}

test "the keys undo and redo at the bench but not at Measure, and the pass is still unaided" {
  tab = open_bench()
  bend(tab, "7 3/8", 93)
  cut(tab, "46")
  tab.click("Measure")
  for key in ["ctrl+z", "b"] { tab.press(key) }
  expect sum(tab).ends_with(`= 46"`)
  tab.press("ctrl+z")
  expect sum(tab).ends_with(`= 120"`)
  tab.press("ctrl+shift+z")
  expect sum(tab).ends_with(`= 46"`)
  tab.press("t")
  expect tab.is_visible("It passes.") and tab.is_visible(passed_unaided)
}

test "one wall's worked pipe can pass unaided on another" {
  set_time_limit(120s)
  tab = open_tab("/")
  tab.click("Four-bend saddle")
  open_wall(tab, 15)
  tab.click("Mark & bend")
  for (distance, roll) in [("10 1/8", 0), ("19 5/8", 180), ("36 5/8", 180), ("46 1/8", 0)] {
    bend(tab, distance, 31, roll: roll)
  }

  cut(tab, "59 1/8")
  tab.click("Trial fit")
  expect tab.texts(css(".findings li"))[0] == `Reaches both boxes, 3/16" from dead on.`
  expect wall_shown(tab) == "Wall 15" and tab.is_visible(passed_unaided)
}

test "leaving a trial for another wall or job gives that one no help" {
  tab = open_tab("/")
  try_stub(tab, "7 3/8", each(93, 100), "46")
  match each(0..3) {
    0 => fresh_wall(tab)
    1 => open_wall(tab, 50)
    else => tab.click("Offset")
  }

  expect tab.is_visible("Measure the wall") and tab.is_visible(clean)
}

test "the numbers are help wherever they're opened, and are hidden when a wall opens again" {
  tab = open_tab("/")
  tab.click(each("Measure", "Mark & bend"))
  tab.press_in("Show me the numbers", "enter")
  expect numbers(tab).size == 3 and tab.is_visible(helped)
  open_wall(tab, 1)
  expect tab.count(css(".paper ol")) == 0 and tab.is_visible(helped)
}

// The mark is 4 5/8" less than the drop, and the cut is 2" less than both readings.
test "wall 37 is the same in another browser, and passing it gives the job its tick" {
  (tab, other) = (open_tab("/"), open_tab("/", browser: "another"))
  for one in [tab, other] {
    open_wall(one, 37)
    run_tape(one, "switch box", "outlet box")
    expect readings(one) == [`18 3/8" down, 32 1/2" across`]
  }

  tab.click("Show me the numbers")
  expect numbers(tab) == [
    `The stub is 18 3/8" + 3/8". Take off 5", and mark 13 3/4".`,
    "Arrow on the mark, hook toward the red end, rolled to 0°. Pull to 93° to keep 90°.",
    `Cut to 18 3/8" + 32 1/2" - 2" = 48 7/8".`,
  ]
  try_stub(tab, "13 3/4", 93, "48 7/8")
  expect tab.is_visible("It passes.") and tab.is_visible("Stub-up, passed")
  expect charted(tab, "passed") == ["37"] and charted(tab, "untouched").has("1")
}

test "a debrief is help, which a new stick and a reload don't take back" {
  set_time_limit(120s)
  tab = open_tab("/")
  open_wall(tab, 37)
  try_stub(tab, "13 3/4", 100, "48 7/8")
  expect tab.texts(css(".headline")) == ["Bend 1 is 7° over."] and tab.is_visible(helped)
  expect tab.texts(css(".laid-flat h3")) == [`A pipe that would pass, cut to 48 7/8"`]
  expect tab.texts(css("tbody tr > :first-child")) == [`1 at 13 3/4"`]
  for name in ["Start a new stick", "Scrap it"] { tab.click(name) }
  tab.reload()
  try_stub(tab, "13 3/4", 93, "48 7/8")
  expect tab.is_visible("It passes.") and tab.is_visible(passed)
  expect tally(tab) == "1 of 8 jobs passed · 0 walls unaided · 1 stick scrapped"
  fresh_wall(tab)
  expect wall_shown(tab) == "Wall 38" and tab.is_visible(clean)
}

test "a pipe that's undone to a good one after its debrief doesn't pass unaided" {
  tab = open_tab("/")
  tab.click("Mark & bend")
  bend(tab, "7 3/8", 93)
  for length in ["46", "40"] { cut(tab, length) }
  tab.click("Trial fit")
  tab.press("ctrl+z")
  expect tab.is_visible("It passes.") and tab.is_visible(passed)
}

test "help in one tab counts in another, which stays on its own wall" {
  set_time_limit(120s)
  (first, second) = (open_tab("/"), open_tab("/"))
  for tab in [first, second] {
    tab.click("Kicked 90")
    open_wall(tab, 5)
  }

  first.click("Show me the numbers")
  orders = apprentice.read(:kick, numbers(first))
  first.click("Show me the numbers")
  expect first.count(css(".paper ol")) == 0
  open_wall(first, 6)
  expect wall_shown(second) == "Wall 5" and second.is_visible(helped)
  second.reload()
  expect wall_shown(second) == "Wall 5" and second.is_visible(helped)

  // The two tabs take turns at their own walls.
  for tab in [first, second] { tab.click("Mark & bend") }
  for i, order in orders.bends {
    bend(second, inches.show(order.mark), order.pull, roll: order.roll)
    mark(first, "{i + 1}")
  }

  cut(second, inches.show(orders.cut))
  second.click("Trial fit")
  expect second.is_visible("It passes.") and second.is_visible(passed)
  expect first.is_visible(clean) and first.is_visible(`Mark 2 at 2"`)
  expect sum(first) == `120" straight = 120"`
}

test "help on another wall in another tab empties Undo, but leaves the pipe to pass unaided" {
  set_time_limit(120s)
  first = open_tab("/")
  open_wall(first, 2)
  first.click("Mark & bend")
  bend(first, "11 1/8", 93)
  expect first.is_enabled("Undo")
  second = open_tab("/")
  second.click("Show me the numbers")
  expect wall_shown(second) == "Wall 1" and second.is_visible(helped)
  expect first.is_disabled("Undo") and first.is_visible(clean)
  expect sum(first).starts_with(`11 1/8" straight + 7 5/16" curve`)
  cut(first, "56 1/8")
  first.click("Trial fit")
  expect first.is_visible(passed_unaided)
}

// What the open example says: whose figures they are, the tape's reading and the numbers.
fn whose(tab: BrowserTab) -> Text { tab.texts(css(".example .whose")).join("") }

fn example_reading(tab: BrowserTab) -> List<Text> { tab.texts(css(".example dd")) }

fn example_numbers(tab: BrowserTab) -> List<Text> { tab.texts(css(".example li")) }

fn is_example_closed(tab: BrowserTab) -> Bool {
  tab.count(css(".example:not([open])")) == 1 and tab.count(css(".example .slip")) == 0
}

test "the wall before is an example, and reading it leaves the open wall to pass unaided" {
  set_time_limit(120s)
  tab = open_tab("/")
  expect tab.texts(css("summary")) == ["How it's done", "Show me the numbers"]
  tab.click("Show me the numbers")
  fresh_wall(tab)
  expect tab.texts(css("summary")) == ["How it's done", "Example: wall 1", "Show me the numbers"]
  expect is_example_closed(tab)
  saved = tab.stored(:local, "walls")
  tab.click("Example: wall 1")
  expect whose(tab) == "These figures are for wall 1. You're on wall 2, which has its own."
  expect example_reading(tab) == [`12" down, 36" across`]
  expect example_numbers(tab) == [
    `The stub is 12" + 3/8". Take off 5", and mark 7 3/8".`,
    "Arrow on the mark, hook toward the red end, rolled to 0°. Pull to 93° to keep 90°.",
    `Cut to 12" + 36" - 2" = 46".`,
  ]
  expect numbers(tab) == [] and tab.count(css(".measurements dd")) == 0
  expect charted(tab, "untouched").has("2") and tab.is_visible(clean)
  expect tab.stored(:local, "walls") == saved

  tab.click("Mark & bend")
  expect tab.texts(css("summary")) == ["How it's done", "Example: wall 1", "Show me the numbers"]
  tab.click("Example: wall 1")
  expect example_numbers(tab).size == 3
  try_stub(tab, "11 1/8", 93, "56 1/8")
  expect tab.is_visible(passed_unaided)
  fresh_wall(tab)
  expect wall_shown(tab) == "Wall 3" and is_example_closed(tab)
  tab.click("Example: wall 2")
  expect example_reading(tab) == [`15 3/4" down, 42 3/8" across`]
  expect example_numbers(tab)[0].ends_with(`mark 11 1/8".`)
  expect example_numbers(tab)[2].ends_with(`= 56 1/8".`)
  expect charted(tab, "passed unaided") == ["2"]
  expect tally(tab) == "1 of 8 jobs passed · 1 wall unaided · 0 sticks scrapped"
}

test "reading the example halfway through a pipe keeps the bender and Undo" {
  set_time_limit(120s)
  tab = open_tab("/")
  tab.click("Offset")
  open_wall(tab, 12)
  tab.click("Show me the numbers")
  open_wall(tab, 13)
  tab.click("Mark & bend")
  bend(tab, "6 5/8", 31)
  mark(tab, "19 1/8")
  tab.type("Roll", "180")
  tab.click("Example: wall 12")
  expect example_reading(tab) == [`4 7/8" up, 50 1/8" across`]
  expect example_numbers(tab)[0]
    .ends_with(`at 15 3/8". The first mark is 2 × 4 7/8" before that, at 5 5/8".`)
  expect example_numbers(tab)[2].ends_with(`= 51 3/8".`)
  tab.click("Example: wall 12")
  expect is_example_closed(tab)
  expect tab.is_visible("Erase mark 2") and tab.value("Roll") == "180" and tab.is_enabled("Undo")
  steps.pull(tab, 31)
  cut(tab, "43 13/16")
  tab.click("Trial fit")
  expect tab.is_visible("It passes.") and tab.is_visible(passed_unaided)
}

test "the example stays open beside the wall's own numbers, and only those are help" {
  set_time_limit(120s)
  tab = open_tab("/")
  open_wall(tab, 37)
  tab.click("Trial fit")
  expect tab.is_visible("Debrief") and tab.is_visible(helped)
  open_wall(tab, 38)
  tab.click("Example: wall 37")
  told = example_numbers(tab)
  expect example_reading(tab) == [`18 3/8" down, 32 1/2" across`] and tab.is_visible(clean)
  expect told[0].ends_with(`mark 13 3/4".`) and told[2].ends_with(`= 48 7/8".`)
  tab.click("Show me the numbers")
  expect numbers(tab)[0].ends_with(`mark 12 1/4".`)
  expect numbers(tab)[2].ends_with(`= 55 3/4".`)
  expect example_numbers(tab) == told and tab.is_visible(helped)
  expect whose(tab) == "These figures are for wall 37. You're on wall 38, which has its own."
}

test "the example opens from the keyboard, and fits a window of 320 pixels" {
  set_time_limit(120s)
  tab = open_tab("/")
  tab.resize(320, 568)
  tab.click("The home run")
  open_wall(tab, 37)
  tab.click("Show me the numbers")
  told = numbers(tab)
  open_wall(tab, 38)
  for (step, pressed) in [("Measure", "enter"), ("Mark & bend", "space")] {
    tab.click(step)
    tab.focus("How it's done")
    tab.press("tab")
    expect tab.is_focused("Example: wall 37")
    tab.press(pressed)
    expect example_reading(tab) == [`2 5/8" down, 49 5/8" across`]
    expect example_numbers(tab) == told and told.size == 5 and told[4].ends_with(`= 78 3/8".`)
    expect not tab.overflows_horizontally(css("html"))
    expect not tab.overflows_horizontally(css(".example .slip"))
    expect steps.loose_fractions(tab) == []
  }
}

test "on every job, an example reads word for word as that wall's own numbers do" {
  tab = open_tab("/")
  tab.click(each(Job.all).title)
  open_wall(tab, 99)
  tab.click("Show me the numbers")
  told = tab.texts(css(".numbers :is(li, .rounding)"))
  open_wall(tab, 100)
  tab.click("Example: wall 99")
  expect told.size > 3 and tab.texts(css(".example :is(li, .rounding)")) == told
}

test "the example is closed whenever a wall is opened, even the same one" {
  tab = open_tab("/")
  open_wall(tab, 5)
  tab.click("Example: wall 4")
  expect not is_example_closed(tab)
  match each(0..4) {
    0 => open_wall(tab, 5)
    1 => fresh_wall(tab)
    2 => tab.click("Stub-up")
    else => tab.reload()
  }

  expect is_example_closed(tab)
}

const withheld = "Wall 1 can still be passed unaided, so its numbers are left out. They'll be here once you've passed it, or opened its numbers there."

test "an example leaves out the numbers of a wall that can still be passed unaided" {
  set_time_limit(120s)
  tab = open_tab("/")
  if each(false, true) { run_tape(tab, "switch box", "outlet box") }
  fresh_wall(tab)
  saved = tab.stored(:local, "walls")
  tab.click("Example: wall 1")
  expect example_reading(tab) == [`12" down, 36" across`] and tab.is_visible(withheld)
  expect example_numbers(tab) == [] and tab.stored(:local, "walls") == saved
  open_wall(tab, 1)
  try_stub(tab, "7 3/8", 93, "46")
  expect tab.is_visible(passed_unaided)
  open_wall(tab, 2)
  tab.click("Example: wall 1")
  expect example_numbers(tab).size == 3 and not tab.is_visible(withheld)
}

test "an open example gets its numbers when another tab has help on that wall" {
  (first, second) = (open_tab("/"), open_tab("/"))
  fresh_wall(first)
  first.click("Example: wall 1")
  expect first.is_visible(withheld) and second.is_visible(clean)
  second.click("Show me the numbers")
  expect example_numbers(first) == numbers(second) and example_numbers(first).size == 3
  expect first.is_visible(clean) and second.is_visible(helped)
}
