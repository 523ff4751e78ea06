// Choosing walls and passing them, as a person does it on the page.
import json
import test_tabs { BrowserTab, css, open_blank_tab, open_tab }
import ./app
import ./panels/steps { bend, cut, mark, sum }
import ./rules/logbook { Logbook }
import ./rules/progress { Entry, Progress, WallId }

with test_tabs

// The page wrote this when each job had one wall.
const old_save = `{"jobs":[["stub",{"pipe":{"length":736,"marks":[118],"bends":[{"mark":118,"lineup":{"symbol":"arrow","hook":"red"},"roll":0,"pull":93}]},"spans":[],"has_passed":true}],["offset",{"pipe":{"length":1920,"marks":[144],"bends":[]},"spans":[{"from":0,"to":1}],"has_passed":false}]],"scrapped":2}`

fn open_old_save() -> BrowserTab {
  tab = open_blank_tab()
  tab.store(:local, "logbook", old_save)
  tab.visit("/")
  tab
}

fn tally(tab: BrowserTab) -> Text { tab.texts(css(".tally")).join("") }

test "work from before there were a hundred walls is kept, also once new work is saved" {
  tab = open_old_save()
  tab.click("Kicked 90")
  tab.click("Mark & bend")
  mark(tab, "10")
  tab.reload()
  expect tally(tab) == "1 of 8 jobs passed · 2 sticks scrapped"
  tab.click("Stub-up, passed")
  tab.click("Mark & bend")
  expect tab.is_visible(`Mark 1 at 7 3/8"`) and sum(tab).ends_with(`= 46"`)
  tab.click("Offset")
  expect tab.texts(css(".measurements dd")) == [`6" up, 54" across`]
  tab.click("Mark & bend")
  expect tab.is_visible(`Mark 1 at 9"`)
}

fn wall_shown(tab: BrowserTab) -> Text { tab.texts(css(".wall-number")).join("") }

fn fresh_wall(tab: BrowserTab) { tab.click(css(".wall-bar button", text: "Fresh wall")) }

fn tape_between(tab: BrowserTab, from: Str, to: Str) -> List<Text> {
  for name in [from, to] { tab.click("Tape at the {name}") }
  tab.texts(css(".measurements dd"))
}

fn make_stub(tab: BrowserTab, at: Str, pull: Int, length: Str) {
  tab.click("Mark & bend")
  bend(tab, at, pull)
  cut(tab, length)
  tab.click("Trial fit")
}

test "a pass offers a fresh wall, which opens bare at Measure, and the same pipe fails there" {
  tab = open_tab("/")
  expect tape_between(tab, "switch box", "outlet box") == [`12" down, 36" across`]
  route = tab.attribute(css(".route"), "points")
  make_stub(tab, "7 3/8", 93, "46")
  expect tab.is_visible("It passes.") and wall_shown(tab) == "Wall 1"
  tab.click(css(".stage button", text: "Fresh wall"))
  expect wall_shown(tab) == "Wall 2" and tab.is_visible("Measure the wall")
  expect tab.count(css(".measurements dd")) == 0 and tab.attribute(css(".route"), "points") != route
  tab.click("Mark & bend")
  expect sum(tab) == `120" straight = 120"`
    and tab.is_disabled("Undo")
    and wall_shown(tab) == "Wall 2"
  make_stub(tab, "7 3/8", 93, "46")
  expect tab.is_visible("It doesn't pass yet.")
  expect tab.count(css(".stage button", text: "Fresh wall")) == 0
}

test "each tab keeps its own wall for each job, through a reload" {
  (first, second) = (open_tab("/"), open_tab("/"))
  for _ in 0..2 { fresh_wall(first) }
  first.click("Offset")
  expect wall_shown(first) == "Wall 1"
  fresh_wall(first)
  for tab in [first, second] { tab.reload() }
  expect (wall_shown(first), wall_shown(second)) == ("Wall 2", "Wall 1")
  first.click("Stub-up")
  expect wall_shown(first) == "Wall 3"
}

fn open_saved(saved: Progress) -> BrowserTab {
  tab = open_blank_tab()
  tab.store(:local, "walls", json.encode(saved))
  tab.visit("/")
  tab
}

test "with no other untouched wall, Fresh wall says so and changes nothing" {
  var saved = Progress(Logbook {})
  for number in 2..=100 { saved.enter(WallId { job: :stub, number }, :help) }
  tab = open_saved(saved)
  tab.click("Mark & bend")
  if each(false, true) { mark(tab, "10") }
  could_undo = not tab.is_disabled("Undo")
  fresh_wall(tab)
  expect tab.is_visible("This job has no other untouched wall.") and wall_shown(tab) == "Wall 1"
  expect tab.is_visible("Try it on the wall") and tab.is_disabled("Undo") != could_undo
}

fn open_wall(tab: BrowserTab, number: Int) {
  tab.click("Chart of walls")
  tab.click(css("#wall-{number}"))
}

// The numbers of the walls that the chart gives this standing.
fn charted(tab: BrowserTab, standing: Str) -> List<Text> {
  tab.click("Chart of walls")
  numbers = tab.texts(css(".walls [aria-label$=\", {standing}\"]"))
  tab.click("Close")
  numbers
}

test "Fresh wall goes round past begun walls, and changing walls loses nothing" {
  set_time_limit(120s)
  tab = open_tab("/")
  tab.click("Offset")
  open_wall(tab, 100)
  tab.click("Mark & bend")
  mark(tab, "10")
  open_wall(tab, 1)
  expect tape_between(tab, "outlet box", "thermostat box") == [`6" up, 54" across`]
  open_wall(tab, 2)
  open_wall(tab, 99)
  for name in ["Wall 2", "Wall 3"] {
    fresh_wall(tab)
    expect wall_shown(tab) == name
    tab.click("Mark & bend")
    tab.press("ctrl+z")
    expect tab.is_disabled("Undo") and sum(tab) == `120" straight = 120"`
  }

  expect charted(tab, "begun") == ["1", "100"] and charted(tab, "untouched").size == 98
  expect tally(tab).ends_with("0 sticks scrapped")
  open_wall(tab, 100)
  tab.click("Mark & bend")
  expect tab.is_visible(`Mark 1 at 10"`)
}

test "undo doesn't carry a pipe straight from one wall to the next" {
  tab = open_tab("/")
  tab.click("Mark & bend")
  for distance in ["10", "20"] { mark(tab, distance) }
  tab.click("Undo")
  fresh_wall(tab)
  tab.click("Mark & bend")
  expect tab.is_disabled("Undo") and tab.is_disabled("Redo")
}

test "the chart works from the keyboard" {
  tab = open_tab("/")
  tab.press_in("Chart of walls", "enter")
  expect tab.is_focused("Wall 1, untouched")
  for (pressed, number) in [
    ("up", 1), ("end", 100), ("up", 90), ("left", 89), ("home", 1), ("down", 11), ("right", 12),
  ] {
    tab.press(pressed)
    expect tab.is_focused("Wall {number}, untouched")
  }

  tab.press("tab")
  expect tab.is_focused("Close")
  tab.press("shift+tab")
  tab.press("enter")
  expect wall_shown(tab) == "Wall 12" and tab.is_focused("Chart of walls")
  tab.press("tab")
  tab.press("enter")
  expect wall_shown(tab) == "Wall 13"
}

test "the chart gives each standing its own sign, and fits a window of 320 pixels" {
  var saved = Progress(Logbook {})
  for (number, entry) in [(98, Entry.help), (99, :help), (99, :pass), (100, :pass)] {
    saved.enter(WallId { job: :stub, number }, entry)
  }

  tab = open_saved(saved)
  tab.resize(320, 568)
  open_wall(tab, 100)
  expect not tab.overflows_horizontally(css("html"))
  tab.click("Chart of walls")
  for name in ["97, untouched", "98, begun", "99, passed", "100, passed unaided"] {
    box = tab.bounding_box("Wall {name}")
    expect box.width >= 24.0 and box.x + box.width <= 320.0
    expect not tab.overflows_horizontally("Wall {name}")
  }

  expect tab.count(css(".walls svg")) == 3 and not tab.overflows_horizontally(css(".wall-chart"))
  signs = [98, 99, 100].map(number => tab.attribute(css("#wall-{number} path:first-child"), "d"))
  expect Set.of(signs).size == 3
}
