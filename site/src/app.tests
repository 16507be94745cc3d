import test_tabs { TestColor, css, open_tab, wait }

test "the bowl is printed on newsprint" with test_tabs {
  tab = open_tab("/")
  wait(1s)
  expect tab.color_at(css("canvas"), 480.0, 60.0) == TestColor { r: 241, g: 232, b: 210, a: 255 }
}
