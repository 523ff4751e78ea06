// What a person does and reads on the page, for the page tests to share.
import json
import test_tabs { BrowserTab, css, open_blank_tab, open_tab }
import ../rules/progress { Entry, WallId, nothing_saved }

// Opens the page in a browser that has this text saved under this key.
pub fn open_stored(key: Str, text: Str) -> BrowserTab {
  tab = open_blank_tab()
  tab.store(:local, key, text)
  tab.visit("/")
  tab
}

// Opens the page in a browser where just these things have been done.
pub fn open_saved(history: [(WallId, Entry)]) -> BrowserTab {
  var saved = nothing_saved()
  for (wall, entry) in history { saved.enter(wall, entry) }
  open_stored("walls", json.encode(saved))
}

pub fn open_bench(job: Str = "Stub-up") -> BrowserTab {
  tab = open_tab("/")
  tab.click(job)
  tab.click("Mark & bend")
  tab
}

pub fn open_wall(tab: BrowserTab, number: Int) {
  tab.click("Chart of walls")
  tab.click(css("#wall-{number}"))
}

pub fn fresh_wall(tab: BrowserTab) { tab.click(css(".wall-bar button", text: "Fresh wall")) }

pub fn run_tape(tab: BrowserTab, from: Str, to: Str) {
  for name in [from, to] { tab.click("Tape at the {name}") }
}

pub fn mark(tab: BrowserTab, distance: Str) {
  tab.type("Distance to mark", distance)
  tab.click("Mark")
}

pub fn pull(tab: BrowserTab, degrees: Int) {
  tab.type("Pull, in degrees", "{degrees}")
  tab.click("Pull")
}

// `lineup` has the buttons to press for the symbol and the hook, which otherwise stay as they are.
pub fn bend(tab: BrowserTab, distance: Str, degrees: Int, roll: Int = 0, lineup: [Str] = []) {
  mark(tab, distance)
  for name in lineup { tab.click(name) }
  tab.type("Roll", "{roll}")
  pull(tab, degrees)
}

pub fn cut(tab: BrowserTab, length: Str) {
  tab.type("Length to cut to", length)
  tab.click("Cut")
}

// Makes a pipe with one bend, and tries it on the wall.
pub fn try_stub(tab: BrowserTab, at: Str, degrees: Int, length: Str) {
  tab.click("Mark & bend")
  bend(tab, at, degrees)
  cut(tab, length)
  tab.click("Trial fit")
}

pub fn wall_shown(tab: BrowserTab) -> Text { tab.texts(css(".wall-number")).join("") }

pub fn tally(tab: BrowserTab) -> Text { tab.texts(css(".tally")).join("") }

pub fn readings(tab: BrowserTab) -> List<Text> { tab.texts(css(".measurements dd")) }

// The open wall's own numbers, and not the example's.
pub fn numbers(tab: BrowserTab) -> List<Text> { tab.texts(css(".numbers li")) }

pub fn sum(tab: BrowserTab) -> Text { tab.texts(css(".sum")).join("") }

// The numbers of the walls that the chart gives this standing.
pub fn charted(tab: BrowserTab, standing: Str) -> List<Text> {
  tab.click("Chart of walls")
  numbers = tab.texts(css(".walls [aria-label$=\", {standing}\"]"))
  tab.click("Close")
  numbers
}

// What the page says of the open wall's record.
pub const clean = "This wall can still be passed unaided. Opening its numbers, or a failed trial's debrief, would end that."
pub const helped = "This wall has had help, so it can no longer be passed unaided."
pub const passed = "This wall has been passed, but not unaided."
pub const passed_unaided = "This wall has been passed unaided."

// The x and y of each point of a line in the picture.
pub fn coordinates(tab: BrowserTab, selector: Str) -> List<F64> {
  points = (tab.attribute(css(selector), "points") else "").replace(",", " ")
  points.split(' ').list().filter_map(number => number.to_float())
}

// Each fraction on the page that a line could part from its whole inches, since there's a plain
// space between them. A control's name, which `screen` puts in brackets, isn't laid out.
pub fn loose_fractions(tab: BrowserTab) -> List<Text> {
  var loose = List<Text>()
  for part in tab.screen().split('[') {
    words = (part.cut_last(']').1 else part).split(' ').list()
    for i in 1..words.size {
      (above, below) = words[i].cut('/')
      is_fraction = below is not none and above.parse_digits(10) is not none
      if is_fraction and words[i - 1].bytes.last()?.is_digit() == true { loose.push(words[i]) }
    }
  }

  loose
}
