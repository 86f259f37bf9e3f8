// The show has to fit the window.
import test_tabs { BrowserTab, becomes_true, css, open_tab, wait }
import ../fixtures/games { Setup, family_of, grown, master }
import ../fixtures/nests { all_rows, frail_nest, nest_of }
import ../fixtures/tabs { open_game }
import ../fixtures/windows { Screen, assorted_screens }

with test_tabs

fn parts_out_of_view(tab: BrowserTab, screen: Screen) -> List<Text> {
  parts: List<Text> = [
    css(".scene .stalk"), css(".scene .cradle"), css(".caption"), "Pause", "Faster", "Skip",
  ]
  parts.filter(part => not screen.shows(tab, part))
}

test "in a short window, a nest and its replay start with the leaf, caption and buttons in view" {
  screen = each(Screen(844, 390), Screen(667, 375), Screen(1366, 650), Screen(320, 568))
  tab = open_tab("/")
  tab.resize(screen.width, screen.height)
  for labels in [
    ["Let her sew a nest"][..],
    ["Skip", "On to Summer, year 1", "Spring, year 1: Abandoned", "Watch it again"],
  ] {
    for label in labels { tab.click(label) }
    wait(100ms)
    expect parts_out_of_view(tab, screen) == []
    expect not tab.overflows_horizontally(css("html"))
  }
}

// The picture may shrink to fit, but not so far that her stitches can't be seen.
fn expect_the_show_to_fit(tab: BrowserTab, screen: Screen) {
  expect (screen, parts_out_of_view(tab, screen)) == (screen, [])
  leaf = tab.bounding_box(css(".scene .cradle"))
  expect leaf.height > 160.0 and not leaf.overlaps(tab.bounding_box(css(".caption")))
  expect not tab.overflows_horizontally(css("html"))
}

test "a nest and a replay fit any window from 320 by 360" {
  set_time_limit(120s)
  screen = each(assorted_screens())
  tab = open_game(Setup { sampler: [frail_nest([])] })
  tab.resize(screen.width, screen.height)
  for labels in [
    ["Let her sew a nest", "Sew anyway"],
    ["Spring, year 1: Outgrown", "Watch it again"],
  ] {
    for label in labels { tab.click(label) }
    wait(100ms)
    expect_the_show_to_fit(tab, screen)
  }
}

test "the longest caption fits the smallest windows too" {
  set_time_limit(120s)
  screen = Screen(each(320, 640, 929), 360)
  tab = open_game(Setup { sampler: [frail_nest([])] })
  tab.resize(screen.width, screen.height)
  tab.set_frame_rate(4)
  for label in ["Spring, year 1: Outgrown", "Watch it again", "Faster"] { tab.click(label) }
  expect becomes_true(30s, () => tab.has_text(css(".caption"), "You rear them in a shoebox."))
  expect_the_show_to_fit(tab, screen)
}

test "a replay fits though the family's celebration appears above it as it starts" {
  screen = Screen(844, 390)
  hers = [nest_of(all_rows, :silk), nest_of(all_rows, :silk)]
  tab = open_game(Setup {
    ..family_of(:tanka, her_nests: hers),
    skills: master,
    pots: grown([:teak, :cotton, :jasmine, :jasmine]),
    tray: [:cotton, :cotton, :silk, :silk, :silk],
    mornings_left: 0,
  })

  tab.resize(screen.width, screen.height)
  for label in ["Let her sew a nest", "Skip", "Spring, year 1: Abandoned", "Watch it again"] {
    tab.click(label)
  }

  wait(100ms)
  expect tab.count(css(".celebration")) == 1
  expect_the_show_to_fit(tab, screen)
}
