import test_tabs { css, open_tab }

with test_tabs

test "a nest is drawn, and is still there after a reload" {
  tab = open_tab("/")
  tab.click("Let her sew a nest")
  tab.reload()
  expect tab.count(css(".cradle")) == 1
}
