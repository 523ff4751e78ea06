import test_tabs { css, open_tab }

with test_tabs

test "the keyboard can look closely at a box, as the wheel can" {
  tab = open_tab("/")
  for _ in 0..5 { tab.click("Zoom in") }
  expect not tab.is_visible("Tape at the switch box")
  for _ in 0..10 { tab.press_in(css(".scene"), "shift+left") }
  expect tab.is_visible("Tape at the switch box")
}
