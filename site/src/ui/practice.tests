// A morning can't be taken back, so "Practice" has to stay under the pointer.
import test_tabs { BoundingBox, BrowserTab, css, open_tab, wait }
import ../fixtures/games { Setup, suis_first_spring }
import ../fixtures/tabs { open_game, open_saved }
import ../fixtures/windows { Screen, assorted_screens }
import ../rules/skills { Skill, Skills }

with test_tabs

// Scrolls until the target's bottom edge is this far down the window, or as near as it will go.
fn scroll_until(tab: BrowserTab, target: Str, bottom: Int) {
  box = tab.bounding_box(target)
  tab.scroll_by(css("h1"), 0.0, (box.y + box.height - F64(bottom)).ceil())
  wait(100ms)
}

fn press_where_the_pointer_is(tab: BrowserTab) {
  tab.pointer_down()
  tab.pointer_up()
}

test "three presses in one place are three drills in piercing" {
  set_time_limit(120s)
  (screen, is_scrolled) = each(
    (Screen(1366, 650), false),
    (Screen(768, 1024), true),
    (Screen(390, 844), true),
    (Screen(844, 390), true),
  )
  pause = each(1s, 8s)
  tab = open_tab("/")
  tab.resize(screen.width, screen.height)
  tab.set_frame_rate(4)
  if is_scrolled { scroll_until(tab, "Let her sew a nest", screen.height) }
  tab.hover("Practice piercing")
  for _ in 0..3 {
    press_where_the_pointer_is(tab)
    wait(pause)
  }

  expect tab.texts(css(".level")) == ["28", "5", "5"]
  expect tab.texts(css("output")) == ["2", "0", "0"]
}

// Her next drills each change the words under a skill, and the one in threading teaches her the
// zigzag, which adds to what the tray says.
fn about_to_learn() -> Setup {
  Setup {
    ..suis_first_spring(),
    tray: [:silk],
    skills: Skills(piercing: 99, threading: 49, tightening: 54),
    mornings_left: 3,
  }
}

fn practice_buttons(tab: BrowserTab) -> List<BoundingBox> {
  tab.bounding_boxes(css(".skill button"))
}

// Spends a morning on each skill, and watches the last drill to its end.
fn expect_drills_to_move_no_button(tab: BrowserTab, screen: Screen) {
  places = practice_buttons(tab)
  for skill in Skill.all {
    tab.click("Practice {skill.name}")
    wait(1s)
    expect practice_buttons(tab) == places
    if screen.width >= 640 or screen.height >= 544 {
      leaf = tab.bounding_box(css(".scene .cradle"))
      expect screen.shows(tab, css(".scene .cradle")) and screen.shows(tab, "Skip")
      expect not places.any(place => place.overlaps(leaf))
    }
  }

  while tab.is_visible("Skip") {
    wait(1s)
    expect practice_buttons(tab) == places
  }

  expect tab.is_visible("0 mornings left")
}

test "in any window, no drill moves the buttons, and it's in view if there's room" {
  set_time_limit(120s)
  screen = each(assorted_screens())
  tab = if each(true, false) { open_tab("/") } else { open_game(about_to_learn()) }
  tab.resize(screen.width, screen.height)
  tab.set_frame_rate(4)
  scroll_until(tab, "Let her sew a nest", screen.height)
  expect_drills_to_move_no_button(tab, screen)
}

test "a drill beside the buttons is in view whether they're at the window's top or its bottom" {
  set_time_limit(120s)
  screen = each(Screen(1366, 650), Screen(844, 390), Screen(1440, 780))
  tab = open_tab("/")
  tab.resize(screen.width, screen.height)
  tab.set_frame_rate(4)
  (target, bottom) = each(("Practice piercing", 40), ("Practice tightening", screen.height))
  scroll_until(tab, target, bottom)
  expect_drills_to_move_no_button(tab, screen)
}

test "nor do the buttons move when a drill clears the warning about an unreadable game" {
  set_time_limit(120s)
  screen = Screen(1280, 900)
  tab = open_saved("\{")
  tab.resize(screen.width, screen.height)
  tab.set_frame_rate(4)
  expect tab.is_visible(css(".alert"))
  expect_drills_to_move_no_button(tab, screen)
  expect not tab.is_visible(css(".alert"))
}

fn space_under_the_title(tab: BrowserTab) -> F64 {
  tab.bounding_box(css(".scene")).y - tab.bounding_box(css("h1")).y
}

test "the warning's blank strip stays until the season is over, and no longer" {
  (tab, new_game) = (open_saved("\{"), open_tab("/", browser: "another"))
  for it in [tab, new_game] { it.resize(1280, 900) }
  picture = tab.bounding_box(css(".scene"))
  expect tab.is_visible(css(".alert"))
    and space_under_the_title(tab) > space_under_the_title(new_game)
  tab.click("Practice piercing")
  expect not tab.is_visible(css(".alert")) and tab.bounding_box(css(".scene")) == picture
  for label in ["Let her sew a nest", "Skip"] { tab.click(label) }
  expect tab.count(css(".alert")) == 1
  tab.click("On to Summer, year 1")
  expect tab.count(css(".alert")) == 0
  expect space_under_the_title(tab) == space_under_the_title(new_game)
}

test "a warning that something else clears leaves no strip, even after a drill" {
  tab = open_saved("\{")
  expect tab.is_visible(css(".alert"))
  for label in ["Leave out cotton", "Practice piercing"] {
    tab.click(label)
    expect tab.count(css(".alert")) == 0
  }
}

test "the keyboard's focus isn't hidden behind the picture" {
  screen = each(Screen(768, 1024), Screen(320, 568))
  tab = open_tab("/")
  tab.resize(screen.width, screen.height)
  scroll_until(tab, "Let her sew a nest", screen.height)
  tab.focus("Practice piercing")
  while not tab.is_focused("Pot 1: Turmeric") {
    tab.press("shift+tab")
    expect not tab.bounding_box(css(":focus")).overlaps(tab.bounding_box(css(".scene")))
  }
}
