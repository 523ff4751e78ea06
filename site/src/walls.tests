// Choosing walls and passing them, as a person does it on the page.
import test_tabs { BrowserTab, css, open_blank_tab }
import ./app
import ./panels/steps { sum }

with test_tabs

// The page wrote this when each job had one wall.
const old_save = `{"jobs":[["stub",{"pipe":{"length":736,"marks":[118],"bends":[{"mark":118,"lineup":{"symbol":"arrow","hook":"red"},"roll":0,"pull":93}]},"spans":[],"has_passed":true}],["offset",{"pipe":{"length":1920,"marks":[144],"bends":[]},"spans":[{"from":0,"to":1}],"has_passed":false}]],"scrapped":2}`

fn open_old_save() -> BrowserTab {
  tab = open_blank_tab()
  tab.store(:local, "logbook", old_save)
  tab.visit("/")
  tab
}

fn tally(tab: BrowserTab) -> Text { tab.texts(css(".tally")).join("") }

test "work from before there were a hundred walls is kept, also once new work is saved" {
  tab = open_old_save()
  tab.click("Kicked 90")
  tab.click("Mark & bend")
  steps.mark(tab, "10")
  tab.reload()
  expect tally(tab) == "1 of 8 jobs passed · 2 sticks scrapped"
  tab.click("Stub-up, passed")
  tab.click("Mark & bend")
  expect tab.is_visible(`Mark 1 at 7 3/8"`) and sum(tab).ends_with(`= 46"`)
  tab.click("Offset")
  expect tab.texts(css(".measurements dd")) == [`6" up, 54" across`]
  tab.click("Mark & bend")
  expect tab.is_visible(`Mark 1 at 9"`)
}
