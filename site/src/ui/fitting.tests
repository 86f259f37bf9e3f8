// The show has to fit the window.
import test_tabs { BrowserTab, css, open_tab, wait }
import ./windows { Screen }

with test_tabs

fn parts_out_of_view(tab: BrowserTab, screen: Screen) -> List<Text> {
  parts: List<Text> = [
    css(".scene .stalk"), css(".scene .cradle"), css(".caption"), "Pause", "Faster", "Skip",
  ]
  parts.filter(part => not screen.shows(tab, part))
}

test "in a short window, a nest and its replay start with the leaf, caption and buttons in view" {
  screen = each(Screen(844, 390), Screen(667, 375), Screen(1366, 650), Screen(320, 568))
  tab = open_tab("/")
  tab.resize(screen.width, screen.height)
  for labels in [
    ["Let her sew a nest"][..],
    ["Skip", "On to Summer, year 1", "Spring, year 1: Abandoned", "Watch it again"],
  ] {
    for label in labels { tab.click(label) }
    wait(100ms)
    expect parts_out_of_view(tab, screen) == []
    expect not tab.overflows_horizontally(css("html"))
  }
}
