import random
import test_tabs { BrowserTab, css, open_tab, wait }
import ../rules/jobs { Job }
import ./steps { open_wall, readings, run_tape }

with test_tabs

test "the tape reads between two knockouts, and the reading is kept" {
  tab = open_tab("/")
  run_tape(tab, "switch box", "outlet box")
  expect tab.texts(css(".leg")) == [`12" down`, `36" across`]
  tab.reload()
  expect readings(tab) == [`12" down, 36" across`]
}

test "measuring back the other way replaces the reading" {
  tab = open_tab("/")
  tab.click("Kicked 90")
  run_tape(tab, "switch box", "outlet box")
  expect readings(tab) == [`18" down, 40" across, 5" out`]
  run_tape(tab, "outlet box", "switch box")
  expect readings(tab) == [`18" up, 40" across, 5" in`]
}

test "a tape that's hooked and then abandoned measures nothing" {
  tab = open_tab("/")
  tab.click("Tape at the switch box")
  match each(0..3) {
    0 => tab.click("Tape at the switch box")
    1 => tab.press("escape")
    else => tab.click("Kicked 90")
  }

  tab.click("Tape at the outlet box")
  expect tab.is_visible("Now pick a second point to read the tape there.")
  expect tab.count(css(".measurements dd")) == 0
}

fn open_at_width(job: Str, number: Int, width: Int) -> BrowserTab {
  tab = open_tab("/")
  tab.resize(width, 800)
  tab.click(job)
  open_wall(tab, number)
  tab
}

// Each label and name that shows is wholly on the picture, and has that place to itself.
fn expect_legible(tab: BrowserTab) {
  if tab.texts(css(".tag")).is_empty() { return }
  (picture, tags) = (tab.bounding_box(css(".viewport")), tab.bounding_boxes(css(".tag")))
  controls = tab.bounding_boxes(css(".viewport button"))
  for i, tag in tags {
    expect picture.x <= tag.x and tag.x + tag.width <= picture.x + picture.width
    expect picture.y <= tag.y and tag.y + tag.height <= picture.y + picture.height
    expect not tags[..i].any(other => other.overlaps(tag))
    expect not controls.any(control => control.overlaps(tag))
  }
}

test "on Offset, the tape's labels keep clear of the boxes' names" {
  set_time_limit(120s)
  tab = open_tab("/")
  tab.click("Offset")
  for (number, rise) in [(1, `6" up`), (12, `4 7/8" up`)] {
    open_wall(tab, number)
    run_tape(tab, "outlet box", "thermostat box")
    for width in [901, 1280] {
      tab.resize(width, 800)
      expect tab.texts(css(".leg"))[0] == rise and tab.is_visible("outlet box")
      expect tab.texts(css(".tag")).size == 4
      expect_legible(tab)
    }
  }
}

test "on a phone, the picture's edge doesn't cut a label into another length" {
  set_time_limit(120s)
  (job, number, from, to, labels) = each(
    ("The home run", 2, "junction box", "switch box", `2 3/8" down, 58 1/8" across`),
    ("Stub-up", 25, "switch box", "outlet box", `14 1/4" down, 40 1/2" across`),
  )
  tab = open_at_width(job, number, 390)
  run_tape(tab, from, to)
  expect tab.texts(css(".leg")).join(", ") == labels
  expect_legible(tab)
}

test "a label doesn't lie over another label, or over a box's name" {
  set_time_limit(120s)
  (job, number, width, labels) = each(
    ("Stub-up", 1, 390, `12" up, 36" across`),
    ("Stub-up", 8, 1024, `10 3/4" up, 29 3/8" across`),
    ("Rolling offset", 4, 1280, `9" up, 49" across, 3 5/8" out`),
    ("Rolling offset", 12, 1280, `8 1/8" up, 52 1/4" across, 6 7/8" out`),
  )
  tab = open_at_width(job, number, width)
  run_tape(tab, "outlet box", "switch box")
  expect tab.texts(css(".leg")).join(", ") == labels
  expect tab.texts(css(".tag:not(.leg)")).size == if width == 390 { 0 } else { 2 }
  expect_legible(tab)
}

// The reading that was taken last, as the list gives it.
fn listed(tab: BrowserTab) -> Text { readings(tab).last() else "" }

// The picture is at its smallest in windows of 320 and 901 pixels, and the names show from 901.
test "between any two points, either way round, every label and name can be read" {
  set_time_limit(120s)
  job = each(Job.all)
  number = 12 * job.number() + 1
  (tab, sheet) = (open_at_width(job.title, number, 320), job.sheet(number))
  points = tape.landmarks(sheet).map(landmark => landmark.name)
  for from in points {
    for to in points.filter(point => point != from) {
      run_tape(tab, from, to)
      for width in [901, 320] {
        tab.resize(width, 800)
        expect tab.texts(css(".leg")).join(", ") == listed(tab)
        expect tab.texts(css(".tag:not(.leg)")) == if width == 320 { [] } else { points[..2] }
        expect_legible(tab)
      }
    }
  }
}

test "however the picture is turned, slid and zoomed, a label is whole or left out" {
  set_time_limit(120s)
  width = each(320, 1024)
  var rng = random.new(u64(width))
  tab = open_at_width("Kicked 90", 7, width)
  run_tape(tab, "outlet box", "switch box")
  moves = ["left", "right", "up", "down"].flat_map(arrow => ["{arrow}", "shift+{arrow}"])
  var counts = Set<Int>()
  for _ in 0..6 {
    tab.click(css(".view-buttons [aria-label=\"Zoom in\"]"))
    for _ in 0..5 {
      tab.press_in(css(".scene"), moves[rng.below(moves.size)])
      counts.add(tab.texts(css(".leg")).size)
      expect_legible(tab)
    }
  }

  expect counts.has(3) and counts.size > 1
  tab.click("Reset the view")
  expect tab.texts(css(".leg")).join(", ") == listed(tab)
}

test "a point's tooltip doesn't lie over a label" {
  set_time_limit(120s)
  tab = open_at_width("Kicked 90", 1, each(320, 1024))
  run_tape(tab, "outlet box", "switch box")
  for point in ["edge of the column", "outlet box", "switch box"] {
    // The last tooltip may lie over this point, so it has to close first.
    tab.hover(css("h1"))
    wait(1s)
    tab.hover("Tape at the {point}")
    wait(1s)
    tip = tab.bounding_box(css(`[role="tooltip"]`, text: "The {point}"))
    expect not tab.bounding_boxes(css(".leg")).any(label => label.overlaps(tip))
    expect_legible(tab)
  }
}

test "a reading that's taken in another tab is labelled in this one" {
  set_time_limit(120s)
  (tab, other) = (open_at_width("Rolling offset", 1, 320), open_at_width("Rolling offset", 1, 1280))
  for to in ["edge of the column", "switch box", "edge of the column"] {
    run_tape(other, "outlet box", to)
    expect tab.texts(css(".leg")).join(", ") == listed(other)
    expect_legible(tab)
  }
}
