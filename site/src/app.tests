import test_tabs { css, open_tab }

with test_tabs

test "each job has its own wall" {
  tab = open_tab("/")
  expect tab.texts(css("h2")) == ["Job 1: Stub-up"]
  expect tab.count(css(".box")) == 2 and tab.count(css(".fixture.panel")) == 1
  tab.click("Three-bend saddle")
  expect tab.texts(css("h2")) == ["Job 4: Three-bend saddle"]
  expect tab.count(css(".fixture.drain")) == 1 and tab.count(css(".fixture.panel")) == 0
}
