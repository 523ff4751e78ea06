import test_tabs { css, open_tab }

with test_tabs

test "the tape reads between two knockouts, and the reading is kept" {
  tab = open_tab("/")
  tab.click("Tape at the switch box")
  tab.click("Tape at the outlet box")
  expect tab.texts(css(".leg")) == [`12" down`, `36" across`]
  tab.reload()
  expect tab.texts(css(".measurements dd")) == [`12" down, 36" across`]
}

test "measuring back the other way replaces the reading" {
  tab = open_tab("/")
  tab.click("Kicked 90")
  for name in ["switch box", "outlet box"] { tab.click("Tape at the {name}") }
  expect tab.texts(css(".measurements dd")) == [`18" down, 40" across, 5" out`]
  for name in ["outlet box", "switch box"] { tab.click("Tape at the {name}") }
  expect tab.texts(css(".measurements dd")) == [`18" up, 40" across, 5" in`]
}

test "a tape that's hooked and then abandoned measures nothing" {
  tab = open_tab("/")
  tab.click("Tape at the switch box")
  match each(0..3) {
    0 => tab.click("Tape at the switch box")
    1 => tab.press("escape")
    else => tab.click("Kicked 90")
  }

  tab.click("Tape at the outlet box")
  expect tab.is_visible("Now pick a second point to read the tape there.")
  expect tab.count(css(".measurements dd")) == 0
}
