import test_tabs { css, open_tab }

with test_tabs

test "the tape reads between two knockouts, and the reading is kept" {
  tab = open_tab("/")
  tab.click("Tape at the switch box")
  tab.click("Tape at the outlet box")
  expect tab.texts(css(".leg")) == [`12" down`, `36" across`]
  tab.reload()
  expect tab.texts(css(".measurements dd")) == [`12" down, 36" across`]
}

test "measuring back the other way replaces the reading" {
  tab = open_tab("/")
  tab.click("Kicked 90")
  for name in ["switch box", "outlet box"] { tab.click("Tape at the {name}") }
  expect tab.texts(css(".measurements dd")) == [`18" down, 40" across, 5" out`]
  for name in ["outlet box", "switch box"] { tab.click("Tape at the {name}") }
  expect tab.texts(css(".measurements dd")) == [`18" up, 40" across, 5" in`]
}

test "a tape that's hooked and then abandoned measures nothing" {
  tab = open_tab("/")
  tab.click("Tape at the switch box")
  match each(0..3) {
    0 => tab.click("Tape at the switch box")
    1 => tab.press("escape")
    else => tab.click("Kicked 90")
  }

  tab.click("Tape at the outlet box")
  expect tab.is_visible("Now pick a second point to read the tape there.")
  expect tab.count(css(".measurements dd")) == 0
}

test "on Offset, the tape's labels keep clear of the boxes' names" {
  set_time_limit(120s)
  tab = open_tab("/")
  tab.click("Offset")
  for (number, rise) in [(1, `6" up`), (12, `4 7/8" up`)] {
    tab.click("Chart of walls")
    tab.click(css("#wall-{number}"))
    for name in ["outlet box", "thermostat box"] { tab.click("Tape at the {name}") }
    for width in [901, 1280] {
      tab.resize(width, 800)
      expect tab.texts(css(".leg.plumb")) == [rise] and tab.is_visible("outlet box")
      (picture, tags) = (tab.bounding_box(css(".viewport")), tab.bounding_boxes(css(".tag")))
      expect tags.size == 4
      for i, tag in tags {
        expect not tags[..i].any(other => other.overlaps(tag))
        expect picture.x <= tag.x and tag.x + tag.width <= picture.x + picture.width
        expect picture.y <= tag.y and tag.y + tag.height <= picture.y + picture.height
      }
    }
  }
}
