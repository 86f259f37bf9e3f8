import test_tabs { css, open_tab }

with test_tabs

test "the garden is drawn in its season, which is kept after a reload" {
  tab = open_tab("/")
  expect tab.count(css(".scene.spring .plant")) == 2
  expect tab.count(css(".tray .fiber-noodle")) == 3 and tab.count(css(".tray .fiber-grass")) == 2
  tab.click("Let her sew a nest")
  tab.reload()
  expect tab.count(css(".scene.summer .tray .fiber-tinsel")) == 1
}
