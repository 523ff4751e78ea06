// Saved work that today's page didn't write: an older page's, and damaged text.
import test_tabs { open_tab }
import ./app
import ./panels/steps {
  bend, clean, cut, helped, mark, open_bench, open_stored, passed, readings, sum, tally,
}

with test_tabs

// The page wrote this when each job had one wall.
const old_save = `{"jobs":[["stub",{"pipe":{"length":736,"marks":[118],"bends":[{"mark":118,"lineup":{"symbol":"arrow","hook":"red"},"roll":0,"pull":93}]},"spans":[],"has_passed":true}],["offset",{"pipe":{"length":1920,"marks":[144],"bends":[]},"spans":[{"from":0,"to":1}],"has_passed":false}]],"scrapped":2}`

test "work from before there were a hundred walls is kept, also once new work is saved" {
  set_time_limit(120s)
  tab = open_stored("logbook", old_save)
  tab.click("Kicked 90")
  tab.click("Mark & bend")
  mark(tab, "10")
  tab.reload()
  expect tally(tab) == "1 of 8 jobs passed · 0 walls unaided · 2 sticks scrapped"
  tab.click("Stub-up, passed")
  tab.click("Mark & bend")
  expect tab.is_visible(`Mark 1 at 7 3/8"`) and sum(tab).ends_with(`= 46"`)
  expect tab.is_visible(passed)
  tab.click("Offset")
  expect readings(tab) == [`6" up, 54" across`]
  tab.click("Mark & bend")
  expect tab.is_visible(`Mark 1 at 9"`) and tab.is_visible(helped)
  tab.click("Back-to-back")
  expect tab.is_visible(clean)
}

test "a saved pipe whose curve runs off its end is set aside" {
  tab = open_bench()
  bend(tab, "7", 93)
  cut(tab, "40")
  tab.store(:local, "walls", (tab.stored(:local, "walls") else "").replace("640", "160"))

  // An open tab keeps the last pipe that it could read, and a fresh one starts over.
  expect sum(tab).ends_with(`= 40"`)
  tab.reload()
  tab.click("Mark & bend")
  expect sum(tab) == `120" straight = 120"`
}

test "a save that's cut short is set aside without a notice" {
  tab = open_bench()
  cut(tab, "46")
  saved = tab.stored(:local, "walls") else panic("the cut is saved")
  tab.store(:local, "walls", saved[..saved.size - 5])
  tab.reload()
  expect tab.screen() == open_tab("/", browser: "another").screen()
  tab.click("Mark & bend")
  expect sum(tab) == `120" straight = 120"`
}
