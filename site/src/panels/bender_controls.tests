import test_tabs { becomes_true, css }
import ./steps { bend, cut, mark, open_bench, pull, sum }

with test_tabs

test "a bend springs back, uses up pipe, and is logged" {
  tab = open_bench()
  expect tab.is_disabled("Pull")
  bend(tab, "7", 93)
  expect tab.texts(css(".forecast")) == ["Pulled to 93°, it springs back to 90°."]
  cut(tab, "40")
  expect sum(tab) == `7" straight + 7 5/16" curve + 25 11/16" straight = 40"`
  expect tab.texts(css("tbody :is(th, td)"))
    == [`1 at 7"`, "Arrow, hook to red end", "0°", "93°", "90°"]
  style = tab.attribute(css(".curve"), "style") else ""
  expect style.contains("left: 17.5%") and style.contains("width: 18.25%")
}

test "opposite bends both count against the allowance" {
  tab = open_bench("Offset")
  bend(tab, "10", 52)
  bend(tab, "20", 52, roll: 180)
  expect tab.texts(css(".allowance:not(.danger)")) == ["100° of 100° allowed"]
  pull(tab, 53)
  expect tab.texts(css(".allowance.danger")) == ["101° of 100° allowed"]
}

test "a second 90 is measured from the back of the first, and bent on the star" {
  tab = open_bench("Back-to-back")
  bend(tab, "11 3/8", 93)
  tab.type("Measured from", "from back of bend 1")
  mark(tab, "40 3/4")
  expect tab.is_visible(`Mark 2 at 54 7/16"`)
  tab.click("Star")
  tab.click("Far end")
  pull(tab, 93)
  expect sum(tab).starts_with(`11 3/8" straight + 7 5/16" curve + 30 3/4" straight + 7 5/16" curve`)
}

test "pulling twice makes one bend, whose setup is then fixed" {
  tab = open_bench()
  bend(tab, "7", 47)
  tab.click("Pull")
  expect tab.is_visible("45° of 120° allowed") and tab.has_text(css(".toasts"), "no more bend")
  expect tab.is_disabled("Star") and tab.is_disabled("Roll") and not tab.is_visible("Erase mark 1")
  tab.click("Undo")
  tab.click("Erase mark 1")
  expect tab.is_visible("0° of 120° allowed") and tab.is_disabled("Pull")
}

test "a pull that isn't a whole number of degrees can't be made" {
  tab = open_bench()
  mark(tab, "7")
  tab.type("Pull, in degrees", each("", "22.5", "101", "-30"))
  tab.press("enter")
  expect tab.is_disabled("Pull") and tab.is_visible("0° of 120° allowed")
}

test "rolling swings the earlier bend round the sight" {
  tab = open_bench()
  bend(tab, "7", 93)
  mark(tab, "30")
  tab.type("Roll", "90")
  expect tab.attribute(css(".sight .earlier"), "transform") == "rotate(90)"
}

test "the keyboard can find out what the sight shows" {
  tab = open_bench()
  mark(tab, "7")
  tab.press_in("Roll", "tab")
  expect becomes_true(2s, () => tab.has_text(css("body"), "this bend is yellow"))
}
