import test_tabs { css, open_tab, wait }

with test_tabs

test "the page opens on the first market, under a blue morning sky" {
  tab = open_tab("/")
  wait(100ms)
  expect tab.texts(css(".where")) == ["The Dawn Market 1 of 3"]
  sky = tab.color_at(css("canvas"), 2.0, 2.0)
  expect sky.b > sky.r
}
