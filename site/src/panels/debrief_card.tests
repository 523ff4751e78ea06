import test_tabs { BrowserTab, css }
import ./steps { bend, cut, mark, open_bench, sum, tally }

with test_tabs

fn read_debrief(tab: BrowserTab) -> List<Text> {
  tab.click("Trial fit")
  tab.texts(css(".debrief :is(p, li)"))
}

test "a forgotten take-up is named, and following the advice passes" {
  tab = open_bench()
  bend(tab, "12 3/8", 93)
  expect read_debrief(tab) == [
    `Mark 1 is 5" too far from the red end.`,
    `You marked 12 3/8", and 7 3/8" works. Did you deduct the bender's take-up?`,
    `Cut to 46", which is 74" shorter than this piece.`,
  ]
  expect tab.count(css(".repaired")) == 1
  tab.click("Start a new stick")
  tab.click("Scrap it")
  bend(tab, "7 3/8", 93)
  cut(tab, "46")
  expect read_debrief(tab).is_empty() and tab.is_visible("It passes.")
  expect tab.count(css(".repaired")) == 0
}

test "a bend is named by its mark, even after one that wasn't used" {
  tab = open_bench()
  mark(tab, "2")
  bend(tab, "7 3/8", 85)
  expect read_debrief(tab)[..2] == [
    "Bend 2 is 8° under.",
    "You pulled to 85°, and it sprang back to 82°. Pull to 93° to keep 90°.",
  ]
  expect tab.texts(css(".mark-number.blamed")) == ["2"]
}

test "a new stick can start with the bends that were good" {
  tab = open_bench("Offset")
  bend(tab, "9", 31)
  bend(tab, "21", 31)
  cut(tab, "55 1/2")
  expect read_debrief(tab) == ["Bend 2 is rolled wrong.", "You rolled to 0°, and it needs 180°."]
  tab.click("New stick, with the good bends")
  tab.click("Scrap it")
  expect sum(tab) == `9" straight + 2 7/16" curve + 108 9/16" straight = 120"`
}

test "a new stick has just the bends before the one that's blamed, and nothing to undo" {
  set_time_limit(120s)
  tab = open_bench("Four-bend saddle")
  for (distance, roll) in [("14", 0), ("22", 180), ("36", 0), ("44", 0)] {
    bend(tab, distance, 31, roll: roll)
  }

  cut(tab, "62")
  expect read_debrief(tab)[0] == "Bend 3 is rolled wrong."
  tab.click("New stick, with the good bends")
  expect tab.has_text(
    css("dialog"),
    "You'll get a fresh ten-foot stick, with 2 good bends made again.",
  )
  tab.click("Scrap it")
  expect tab.texts(css("tbody tr > :first-child")) == [`1 at 14"`, `2 at 22"`]
  expect sum(tab).ends_with(`= 120"`) and tab.is_disabled("Undo")
  expect tally(tab) == "0 of 8 jobs passed · 0 walls unaided · 1 stick scrapped"
}

test "a pipe that's too long isn't scrap, but one that's too short is" {
  tab = open_bench()
  bend(tab, "7 3/8", 93)
  expect read_debrief(tab)[0] == "The bends are good, but the length isn't."
  expect not tab.is_visible("New stick, with the good bends")
  tab.click("Back to the bench")
  cut(tab, "44")
  expect read_debrief(tab)[1] == `Cut to 46", which is 2" longer than this piece.`
  expect tab.is_visible("New stick, with the good bends")
}

test "when later bends have to change too, the table has them" {
  tab = open_bench("Offset")
  bend(tab, "18", 31)
  bend(tab, "30", 31, roll: 180)
  cut(tab, "55 1/2")
  expect read_debrief(tab) == [
    `Mark 1 is 9" too far from the red end.`,
    `You marked 18", and 9" works.`,
    "That isn't the only change, so check the table for the rest.",
  ]
  expect tab.texts(css("tbody tr > :first-child")) == [`1 at 9"`, `2 at 21"`]
}

test "forgotten springback is named at the first bend, and the table mends both" {
  set_time_limit(120s)
  tab = open_bench("Back-to-back")
  bend(tab, "11 3/8", 90)
  bend(tab, "54 7/16", 90, lineup: ["Star", "Far end"])
  cut(tab, "64")
  expect read_debrief(tab) == [
    "Bend 1 is 3° under.",
    "You pulled to 90°, and it sprang back to 87°. Pull to 93° to keep 90°.",
    "That isn't the only change, so check the table for the rest.",
  ]
  expect tab.texts(css("tbody tr > :nth-child(4)")) == ["93°", "93°"]
  expect tab.is_visible(`A pipe that would pass, cut to 64"`)
}

test "a bend that was skipped can still be made, and the pipe then passes" {
  set_time_limit(120s)
  tab = open_bench("Four-bend saddle")
  bend(tab, "14", 31)
  bend(tab, "44", 31)
  bend(tab, "36", 31, roll: 180)
  cut(tab, "62")
  expect read_debrief(tab) == ["A bend is missing.", `The run needs 30° at 22".`]
  expect tab.count(css(".mark-number.blamed, .debrief button")) == 0
  tab.click("Back to the bench")
  bend(tab, "22", 31, roll: 180)
  expect read_debrief(tab).is_empty() and tab.is_visible("It passes.")
}

test "a bend that's pulled short isn't scrap, and pulling it further passes" {
  set_time_limit(120s)
  tab = open_bench()
  bend(tab, "7 3/8", 90)
  cut(tab, "46")
  expect read_debrief(tab)[0] == "Bend 1 is 3° under."
  expect tab.texts(css(".debrief button")) == []
  tab.click("Back to the bench")
  tab.click(`Mark 1 at 7 3/8"`)
  steps.pull(tab, 93)
  expect read_debrief(tab).is_empty() and tab.is_visible("It passes.")
}

fn offers_new_stick(tab: BrowserTab) -> Bool { tab.count(css(".debrief button")) > 0 }

// Expects the debrief to name this fault but keep the pipe, and the one cut that it orders to work.
fn expect_kept(tab: BrowserTab, fault: Str, length: Str) {
  told = read_debrief(tab)
  expect not offers_new_stick(tab)
  expect told[0] == "This pipe can be kept." and told[1].starts_with("Cut to {length}\",")
  expect tab.texts(css(".headline")) == [fault]
  expect tab.screen().lower_ascii().split_text("cut to").list().size == 2
  tab.click("Back to the bench")
  cut(tab, length)
  expect read_debrief(tab).is_empty() and tab.is_visible("It passes.")
}

test "a stub that's 1° over is kept by cutting it to the repaired pipe's length" {
  set_time_limit(120s)
  tab = open_bench()
  bend(tab, "7 3/8", 94)
  if each(false, true) { cut(tab, "47") }
  expect_kept(tab, "Bend 1 is 1° over.", "46")
}

test "a stub that's 3° over is kept at a length of its own, and the repaired one is for next time" {
  set_time_limit(120s)
  tab = open_bench()
  bend(tab, "7 3/8", 96)
  tab.click("Trial fit")
  expect tab.texts(css(".debrief :is(p, h4)")) == [
    "This pipe can be kept.",
    `Cut to 46 11/16", which is 73 5/16" shorter than this piece. It then passes just as it's bent.`,
    "Next time",
    "Bend 1 is 3° over.",
    "You pulled to 96°, and it sprang back to 93°. Pull to 93° to keep 90°.",
    `The pipe in the table is 46" long.`,
  ]
  expect tab.is_visible(`A pipe that would pass next time, 46" long`)
  expect tab.texts(css("tbody tr > :nth-child(4)")) == ["93°"]
  expect tab.count(css(".repaired")) == 1 and tab.texts(css(".mark-number.blamed")) == ["1"]
  expect_kept(tab, "Bend 1 is 3° over.", "46 11/16")
}

test "an offset that's 1° over is kept" {
  set_time_limit(120s)
  tab = open_bench("Offset")
  bend(tab, "9", 32)
  bend(tab, "21", 31, roll: 180)
  expect_kept(tab, "Bend 1 is 1° over.", "55 1/2")
}

test "a saddle that passes at just two lengths is kept" {
  set_time_limit(120s)
  tab = open_bench("Three-bend saddle")
  bend(tab, "24 9/16", 48, lineup: ["Notch", "Red end"])
  bend(tab, "17 1/16", 26, roll: 180, lineup: ["Arrow", "Far end"])
  bend(tab, "32 1/16", 24, roll: 180, lineup: ["Arrow", "Red end"])
  expect_kept(tab, "Bend 1 is 2° over.", "55 1/8")
}

test "a stub that only a longer piece would save is offered a new stick" {
  tab = open_bench()
  bend(tab, "7 3/8", 94)
  cut(tab, "45 1/2")
  expect read_debrief(tab) == [
    "Bend 1 is 1° over.",
    "You pulled to 94°, and it sprang back to 91°. Pull to 93° to keep 90°.",
    `Cut to 46", which is 1/2" longer than this piece.`,
  ]
  expect offers_new_stick(tab)
}

test "a stub that no length would save is offered a new stick" {
  tab = open_bench()
  bend(tab, "7 3/8", 100)
  expect read_debrief(tab) == [
    "Bend 1 is 7° over.",
    "You pulled to 100°, and it sprang back to 97°. Pull to 93° to keep 90°.",
    `Cut to 46", which is 74" shorter than this piece.`,
  ]
  expect offers_new_stick(tab)
}

test "a stub that a further pull would mend isn't told of the cut that would scrape it in" {
  tab = open_bench()
  bend(tab, "7 3/8", 90)
  expect read_debrief(tab) == [
    "Bend 1 is 3° under.",
    "You pulled to 90°, and it sprang back to 87°. Pull to 93° to keep 90°.",
    `Cut to 46", which is 74" shorter than this piece.`,
  ]
  expect not offers_new_stick(tab) and tab.is_visible(`A pipe that would pass, cut to 46"`)
}
