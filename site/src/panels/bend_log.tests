import test_tabs { css }
import ./steps { bend, open_bench }

with test_tabs

test "the lineup is whole in a window 1280 pixels wide" {
  tab = open_bench()
  tab.resize(1280, 900)
  bend(tab, "7 3/8", 93)
  lineup = css("td", text: "Arrow, hook to red end")
  for step in ["Mark & bend", "Trial fit"] {
    tab.click(step)
    expect tab.is_visible(lineup) and not tab.overflows_horizontally(lineup)
  }
}

// The rows are cards up to 768 pixels, and the table is at its narrowest just past 900, where the
// controls move beside it.
test "nothing in a table of bends is cut off or scrolled away, at any width" {
  set_time_limit(120s)
  tab = open_bench("The home run")
  bend(tab, "108 13/16", 100, roll: 280, lineup: ["Notch"])
  for step in ["Mark & bend", "Trial fit"] {
    tab.click(step)
    for width in [240, 320, 390, 480, 600, 768, 769, 900, 901, 1024, 1280, 1920] {
      tab.resize(width, 900)
      expect tab.has_text(css("tbody"), "Notch, hook to red end")
      expect (width, tab.overflows_horizontally(css(".data-table, tbody, tbody *")))
        == (width, false)
      if width > 768 { expect not tab.overflows_horizontally(css("th, th *")) }
    }
  }
}
