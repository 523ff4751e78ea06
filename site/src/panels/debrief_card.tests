import test_tabs { BrowserTab, css }
import ./steps { bend, cut, mark, open_bench, sum }

with test_tabs

fn read_debrief(tab: BrowserTab) -> List<Text> {
  tab.click("Trial fit")
  tab.texts(css(".debrief :is(p, li)"))
}

test "a forgotten take-up is named, and following the advice passes" {
  tab = open_bench()
  bend(tab, "12 3/8", 93)
  expect read_debrief(tab) == [
    `Mark 1 is 5" too far from the red end.`,
    `You marked 12 3/8", and 7 3/8" works. Did you deduct the bender's take-up?`,
    `Cut to 46", which is 74" shorter than this piece.`,
  ]
  expect tab.count(css(".repaired")) == 1
  tab.click("Start a new stick")
  tab.click("Scrap it")
  bend(tab, "7 3/8", 93)
  cut(tab, "46")
  expect read_debrief(tab).is_empty() and tab.is_visible("It passes.")
  expect tab.count(css(".repaired")) == 0
}

test "a bend is named by its mark, even after one that wasn't used" {
  tab = open_bench()
  mark(tab, "2")
  bend(tab, "7 3/8", 85)
  expect read_debrief(tab)[..2] == [
    "Bend 2 is 8° under.",
    "You pulled to 85°, and it sprang back to 82°. Pull to 93° to keep 90°.",
  ]
  expect tab.texts(css(".mark-number.blamed")) == ["2"]
}

test "a new stick can start with the bends that were good" {
  tab = open_bench("Offset")
  bend(tab, "9", 31)
  bend(tab, "21", 31)
  cut(tab, "55 1/2")
  expect read_debrief(tab) == ["Bend 2 is rolled wrong.", "You rolled to 0°, and it needs 180°."]
  tab.click("New stick, with the good bends")
  tab.click("Scrap it")
  expect sum(tab) == `9" straight + 2 7/16" curve + 108 9/16" straight = 120"`
}

test "a pipe that's too long isn't scrap, but one that's too short is" {
  tab = open_bench()
  bend(tab, "7 3/8", 93)
  expect read_debrief(tab)[0] == "The bends are good, but the length isn't."
  expect not tab.is_visible("New stick, with the good bends")
  tab.click("Back to the bench")
  cut(tab, "44")
  expect read_debrief(tab)[1] == `Cut to 46", which is 2" longer than this piece.`
  expect tab.is_visible("New stick, with the good bends")
}

test "when later bends have to change too, the table has them" {
  tab = open_bench("Offset")
  bend(tab, "18", 31)
  bend(tab, "30", 31, roll: 180)
  cut(tab, "55 1/2")
  expect read_debrief(tab) == [
    `Mark 1 is 9" too far from the red end.`,
    `You marked 18", and 9" works.`,
    "That isn't the only change, so check the table for the rest.",
  ]
  expect tab.texts(css("tbody tr > :first-child")) == [`1 at 9"`, `2 at 21"`]
}

test "forgotten springback is named at the first bend, and the table mends both" {
  set_time_limit(120s)
  tab = open_bench("Back-to-back")
  bend(tab, "11 3/8", 90)
  mark(tab, "54 7/16")
  tab.click("Star")
  tab.click("Far end")
  steps.pull(tab, 90)
  cut(tab, "64")
  expect read_debrief(tab) == [
    "Bend 1 is 3° under.",
    "You pulled to 90°, and it sprang back to 87°. Pull to 93° to keep 90°.",
    "That isn't the only change, so check the table for the rest.",
  ]
  expect tab.texts(css("tbody tr > :nth-child(4)")) == ["93°", "93°"]
  expect tab.is_visible(`A pipe that would pass, cut to 64"`)
}

test "a bend that was skipped can still be made, and the pipe then passes" {
  set_time_limit(120s)
  tab = open_bench("Four-bend saddle")
  bend(tab, "14", 31)
  bend(tab, "44", 31)
  bend(tab, "36", 31, roll: 180)
  cut(tab, "62")
  expect read_debrief(tab) == ["A bend is missing.", `The run needs 30° at 22".`]
  expect tab.count(css(".mark-number.blamed, .debrief button")) == 0
  tab.click("Back to the bench")
  bend(tab, "22", 31, roll: 180)
  expect read_debrief(tab).is_empty() and tab.is_visible("It passes.")
}

test "a bend that's pulled short isn't scrap, and pulling it further passes" {
  set_time_limit(120s)
  tab = open_bench()
  bend(tab, "7 3/8", 90)
  cut(tab, "46")
  expect read_debrief(tab)[0] == "Bend 1 is 3° under."
  expect tab.texts(css(".debrief button")) == []
  tab.click("Back to the bench")
  tab.click(`Mark 1 at 7 3/8"`)
  steps.pull(tab, 93)
  expect read_debrief(tab).is_empty() and tab.is_visible("It passes.")
}
