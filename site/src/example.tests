// The example, which shows how the wall before was worked.
import test_tabs { BrowserTab, css, open_tab }
import ./app
import ./panels/steps {
  bend, charted, clean, cut, fresh_wall, helped, loose_fractions, mark, numbers, open_wall,
  passed_unaided, pull, run_tape, tally, try_stub, wall_shown,
}
import ./rules/jobs { Job }

with test_tabs

// What the open example says: whose figures they are, the tape's reading and the numbers.
fn whose(tab: BrowserTab) -> Text { tab.texts(css(".example .whose")).join("") }

fn example_reading(tab: BrowserTab) -> List<Text> { tab.texts(css(".example dd")) }

fn example_numbers(tab: BrowserTab) -> List<Text> { tab.texts(css(".example li")) }

fn is_example_closed(tab: BrowserTab) -> Bool {
  tab.count(css(".example:not([open])")) == 1 and tab.count(css(".example .slip")) == 0
}

test "the wall before is an example, and reading it leaves the open wall to pass unaided" {
  set_time_limit(120s)
  tab = open_tab("/")
  expect tab.texts(css("summary")) == ["How it's done", "Show me the numbers"]
  tab.click("Show me the numbers")
  fresh_wall(tab)
  expect tab.texts(css("summary")) == ["How it's done", "Example: wall 1", "Show me the numbers"]
  expect is_example_closed(tab)
  saved = tab.stored(:local, "walls")
  tab.click("Example: wall 1")
  expect whose(tab) == "These figures are for wall 1. You're on wall 2, which has its own."
  expect example_reading(tab) == [`12" down, 36" across`]
  expect example_numbers(tab) == [
    `The stub is 12" + 3/8". Take off 5", and mark 7 3/8".`,
    "Arrow on the mark, hook toward the red end, rolled to 0°. Pull to 93° to keep 90°.",
    `Cut to 12" + 36" - 2" = 46".`,
  ]
  expect numbers(tab) == [] and tab.count(css(".measurements dd")) == 0
  expect charted(tab, "untouched").has("2") and tab.is_visible(clean)
  expect tab.stored(:local, "walls") == saved

  tab.click("Mark & bend")
  expect tab.texts(css("summary")) == ["How it's done", "Example: wall 1", "Show me the numbers"]
  tab.click("Example: wall 1")
  expect example_numbers(tab).size == 3
  try_stub(tab, "11 1/8", 93, "56 1/8")
  expect tab.is_visible(passed_unaided)
  fresh_wall(tab)
  expect wall_shown(tab) == "Wall 3" and is_example_closed(tab)
  tab.click("Example: wall 2")
  expect example_reading(tab) == [`15 3/4" down, 42 3/8" across`]
  expect example_numbers(tab)[0].ends_with(`mark 11 1/8".`)
  expect example_numbers(tab)[2].ends_with(`= 56 1/8".`)
  expect charted(tab, "passed unaided") == ["2"]
  expect tally(tab) == "1 of 8 jobs passed · 1 wall unaided · 0 sticks scrapped"
}

test "reading the example halfway through a pipe keeps the bender and Undo" {
  set_time_limit(120s)
  tab = open_tab("/")
  tab.click("Offset")
  open_wall(tab, 12)
  tab.click("Show me the numbers")
  open_wall(tab, 13)
  tab.click("Mark & bend")
  bend(tab, "6 5/8", 31)
  mark(tab, "19 1/8")
  tab.type("Roll", "180")
  tab.click("Example: wall 12")
  expect example_reading(tab) == [`4 7/8" up, 50 1/8" across`]
  expect example_numbers(tab)[0]
    .ends_with(`at 15 3/8". The first mark is 2 × 4 7/8" before that, at 5 5/8".`)
  expect example_numbers(tab)[2].ends_with(`= 51 3/8".`)
  tab.click("Example: wall 12")
  expect is_example_closed(tab)
  expect tab.is_visible("Erase mark 2") and tab.value("Roll") == "180" and tab.is_enabled("Undo")
  pull(tab, 31)
  cut(tab, "43 13/16")
  tab.click("Trial fit")
  expect tab.is_visible("It passes.") and tab.is_visible(passed_unaided)
}

test "the example stays open beside the wall's own numbers, and only those are help" {
  set_time_limit(120s)
  tab = open_tab("/")
  open_wall(tab, 37)
  tab.click("Trial fit")
  expect tab.is_visible("Debrief") and tab.is_visible(helped)
  open_wall(tab, 38)
  tab.click("Example: wall 37")
  told = example_numbers(tab)
  expect example_reading(tab) == [`18 3/8" down, 32 1/2" across`] and tab.is_visible(clean)
  expect told[0].ends_with(`mark 13 3/4".`) and told[2].ends_with(`= 48 7/8".`)
  tab.click("Show me the numbers")
  expect numbers(tab)[0].ends_with(`mark 12 1/4".`)
  expect numbers(tab)[2].ends_with(`= 55 3/4".`)
  expect example_numbers(tab) == told and tab.is_visible(helped)
  expect whose(tab) == "These figures are for wall 37. You're on wall 38, which has its own."
}

test "the example opens from the keyboard, and fits a window of 320 pixels" {
  set_time_limit(120s)
  tab = open_tab("/")
  tab.resize(320, 568)
  tab.click("The home run")
  open_wall(tab, 37)
  tab.click("Show me the numbers")
  told = numbers(tab)
  open_wall(tab, 38)
  for (step, pressed) in [("Measure", "enter"), ("Mark & bend", "space")] {
    tab.click(step)
    tab.focus("How it's done")
    tab.press("tab")
    expect tab.is_focused("Example: wall 37")
    tab.press(pressed)
    expect example_reading(tab) == [`2 5/8" down, 49 5/8" across`]
    expect example_numbers(tab) == told and told.size == 5 and told[4].ends_with(`= 78 3/8".`)
    expect not tab.overflows_horizontally(css("html"))
    expect not tab.overflows_horizontally(css(".example .slip"))
    expect loose_fractions(tab) == []
  }
}

test "on every job, an example reads word for word as that wall's own numbers do" {
  tab = open_tab("/")
  tab.click(each(Job.all).title)
  open_wall(tab, 99)
  tab.click("Show me the numbers")
  told = tab.texts(css(".numbers :is(li, .rounding)"))
  open_wall(tab, 100)
  tab.click("Example: wall 99")
  expect told.size > 3 and tab.texts(css(".example :is(li, .rounding)")) == told
}

test "the example is closed whenever a wall is opened, even the same one" {
  tab = open_tab("/")
  open_wall(tab, 5)
  tab.click("Example: wall 4")
  expect not is_example_closed(tab)
  match each(0..4) {
    0 => open_wall(tab, 5)
    1 => fresh_wall(tab)
    2 => tab.click("Stub-up")
    else => tab.reload()
  }

  expect is_example_closed(tab)
}

const withheld = "Wall 1 can still be passed unaided, so its numbers are left out. They'll be here once you've passed it, or opened its numbers there."

test "an example leaves out the numbers of a wall that can still be passed unaided" {
  set_time_limit(120s)
  tab = open_tab("/")
  if each(false, true) { run_tape(tab, "switch box", "outlet box") }
  fresh_wall(tab)
  saved = tab.stored(:local, "walls")
  tab.click("Example: wall 1")
  expect example_reading(tab) == [`12" down, 36" across`] and tab.is_visible(withheld)
  expect example_numbers(tab) == [] and tab.stored(:local, "walls") == saved
  open_wall(tab, 1)
  try_stub(tab, "7 3/8", 93, "46")
  expect tab.is_visible(passed_unaided)
  open_wall(tab, 2)
  tab.click("Example: wall 1")
  expect example_numbers(tab).size == 3 and not tab.is_visible(withheld)
}

test "an open example gets its numbers when another tab has help on that wall" {
  (first, second) = (open_tab("/"), open_tab("/"))
  fresh_wall(first)
  first.click("Example: wall 1")
  expect first.is_visible(withheld) and second.is_visible(clean)
  second.click("Show me the numbers")
  expect example_numbers(first) == numbers(second) and example_numbers(first).size == 3
  expect first.is_visible(clean) and second.is_visible(helped)
}
