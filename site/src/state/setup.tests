import test_tabs { BrowserTab, css }
import ../panels/steps { bend, cut, mark, numbers, open_bench, pull }

with test_tabs

// The symbol, the hook and the roll that the bender's controls show.
fn setting_shown(tab: BrowserTab) -> List<Text> {
  tab.texts(css(`.segmented [aria-pressed="true"], .setting output`))
}

const at_rest: List<Text> = ["Arrow", "Red end", "0°"]

test "an offset's numbers work on a second stick, after a bend that was rolled to 180°" {
  set_time_limit(120s)
  tab = open_bench("Offset")
  bend(tab, "19", 31)
  bend(tab, "31", 31, roll: 180)
  cut(tab, "55 1/2")
  tab.click("Trial fit")
  found = tab.texts(css(".findings li"))
  expect found[0].starts_with("Reaches both boxes")
  expect found[1] == `Hits the heater about 24" from the red end.`
  for name in ["Start a new stick", "Scrap it"] { tab.click(name) }
  mark(tab, "9")
  expect setting_shown(tab) == at_rest
  pull(tab, 31)
  bend(tab, "21", 31, roll: 180)
  cut(tab, "55 1/2")
  tab.click("Trial fit")
  expect tab.is_visible("It passes.")
}

test "a new stick turns the hook back to the red end, unless the scrap is cancelled" {
  set_time_limit(120s)
  tab = open_bench("Back-to-back")
  bend(tab, "54 7/16", 93, lineup: ["Star", "Far end"])
  for name in ["New stick", "Cancel"] { tab.click(name) }
  expect setting_shown(tab) == ["Star", "Far end", "0°"] and tab.is_visible("Take pipe out")
  for name in ["New stick", "Scrap it"] { tab.click(name) }
  mark(tab, "11 3/8")
  expect setting_shown(tab) == at_rest
}

test "the numbers give the first bend's symbol, hook and roll" {
  tab = open_bench("Back-to-back")
  tab.click("Show me the numbers")
  expect numbers(tab)[0]
    .ends_with(`= 11 3/8", and pull to 93° on the arrow, hook toward the red end, rolled to 0°.`)
  for name in ["Offset", "Show me the numbers"] { tab.click(name) }
  expect numbers(tab) == [
    `The heater is 24" away, so finish the rise 3" sooner, at 21". The first mark is 2 × 6" before that, at 9".`,
    "Arrow on each mark, hook toward the red end, and pull to 31°. Roll to 0° for the first, and to 180° for the second.",
    `Cut to 54" + 6 × 1/4" = 55 1/2".`,
  ]
}

test "every way to a new stick sets the bender back, whether or not the last mark was bent" {
  set_time_limit(120s)
  tab = open_bench()
  (first_mark, way) = each(
    ("7 3/8", ["New stick", "Scrap it"]),
    ("7 3/8", ["Trial fit", "New stick, with the good bends", "Scrap it"]),
    ("12 3/8", ["Trial fit", "Start a new stick", "Scrap it"]),
    ("7 3/8", ["Fresh wall", "Mark & bend"]),
    ("7 3/8", ["Offset", "Mark & bend"]),
  )
  bend(tab, first_mark, 93)
  mark(tab, "30")
  for name in ["Notch", "Far end"] { tab.click(name) }
  tab.type("Roll", "275")
  if each(false, true) { pull(tab, 20) }
  cut(tab, "44")
  expect setting_shown(tab) == ["Notch", "Far end", "275°"]
  for name in way { tab.click(name) }
  expect setting_shown(tab) == at_rest
  mark(tab, "60")
  expect setting_shown(tab) == at_rest
}
