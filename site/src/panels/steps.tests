// What a person does at the bench, for the page tests to share.
import test_tabs { BrowserTab, css, open_tab }

pub fn open_bench(job: Str = "Stub-up") -> BrowserTab {
  tab = open_tab("/")
  tab.click(job)
  tab.click("Mark & bend")
  tab
}

pub fn mark(tab: BrowserTab, distance: Str) {
  tab.type("Distance to mark", distance)
  tab.click("Mark")
}

pub fn cut(tab: BrowserTab, length: Str) {
  tab.type("Length to cut to", length)
  tab.click("Cut")
}

pub fn sum(tab: BrowserTab) -> Text { tab.texts(css(".sum")).join("") }

pub fn tally(tab: BrowserTab) -> Text { tab.texts(css(".tally")).join("") }

pub fn pull(tab: BrowserTab, degrees: Int) {
  tab.type("Pull, in degrees", "{degrees}")
  tab.click("Pull")
}

pub fn bend(tab: BrowserTab, distance: Str, degrees: Int, roll: Int = 0) {
  mark(tab, distance)
  tab.type("Roll", "{roll}")
  pull(tab, degrees)
}

// The x and y of each point of a line in the picture.
pub fn coordinates(tab: BrowserTab, selector: Str) -> List<F64> {
  points = (tab.attribute(css(selector), "points") else "").replace(",", " ")
  points.split(' ').list().filter_map(number => number.to_float())
}

// Each fraction on the page that a line could part from its whole inches, since there's a plain
// space between them. A control's name, which `screen` puts in brackets, isn't laid out.
pub fn loose_fractions(tab: BrowserTab) -> List<Text> {
  var loose = List<Text>()
  for part in tab.screen().split('[') {
    words = (part.cut_last(']').1 else part).split(' ').list()
    for i in 1..words.size {
      (above, below) = words[i].cut('/')
      is_fraction = below is not none and above.parse_digits(10) is not none
      if is_fraction and words[i - 1].bytes.last()?.is_digit() == true { loose.push(words[i]) }
    }
  }

  loose
}
