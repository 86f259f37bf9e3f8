// What becomes of a dialog that's open in one tab, when the game goes on in another.
import test_tabs { BrowserTab, css, open_tab }
import ../rules/samples { all_rows, nest_of }
import ./saved_games { open_game }

with test_tabs

fn open_both() -> (BrowserTab, BrowserTab) {
  (open_game([nest_of(all_rows, :grass)]), open_tab("/"))
}

fn sew(tab: BrowserTab) {
  tab.click("Let her sew a nest")
  if tab.is_visible("Sew anyway") { tab.click("Sew anyway") }
  tab.click("Skip")
  tab.click(css(".notes .primary"))
}

fn start_over(tab: BrowserTab) {
  tab.click("Start over")
  tab.click("Unpick it all")
}

test "a yes to sewing in summer doesn't use up the monsoon" {
  (here, there) = open_both()
  here.click("Let her sew a nest")
  sew(there)
  here.click("Sew anyway")
  expect there.texts(css(".plans h2")) == ["Monsoon, year 1"]
  expect here.texts(css(".plans h2")) == ["Monsoon, year 1"]
}

test "a close-up of the last bird's nest doesn't come back for the new bird's" {
  (here, there) = open_both()
  here.click("Spring, year 1: 2 fledged")
  start_over(there)
  sew(here)
  expect here.count(css(".patch")) == 1 and here.count(css(".close-up")) == 0
}
