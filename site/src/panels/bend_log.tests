import test_tabs { css }
import ./steps { bend, open_bench }

with test_tabs

test "the lineup is whole in a window 1280 pixels wide" {
  tab = open_bench()
  tab.resize(1280, 900)
  bend(tab, "7 3/8", 93)
  lineup = css("td", text: "Arrow, hook to red end")
  for step in ["Mark & bend", "Trial fit"] {
    tab.click(step)
    expect tab.is_visible(lineup) and not tab.overflows_horizontally(lineup)
  }
}
