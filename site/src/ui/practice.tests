// A morning can't be taken back, so "Practice" has to stay under the pointer.
import test_tabs { BrowserTab, css, open_tab, wait }
import ./windows { Screen }

with test_tabs

// Scrolls until the target's bottom edge is this far down the window, or as near as it will go.
fn scroll_until(tab: BrowserTab, target: Str, bottom: Int) {
  box = tab.bounding_box(target)
  tab.scroll_by(css("h1"), 0.0, (box.y + box.height - F64(bottom)).ceil())
  wait(100ms)
}

fn press_where_the_pointer_is(tab: BrowserTab) {
  tab.pointer_down()
  tab.pointer_up()
}

test "three presses in one place are three drills in piercing" {
  set_time_limit(120s)
  (screen, is_scrolled) = each(
    (Screen(1366, 650), false),
    (Screen(768, 1024), true),
    (Screen(390, 844), true),
    (Screen(844, 390), true),
  )
  pause = each(1s, 8s)
  tab = open_tab("/")
  tab.resize(screen.width, screen.height)
  tab.set_frame_rate(4)
  if is_scrolled { scroll_until(tab, "Let her sew a nest", screen.height) }
  tab.hover("Practice piercing")
  for _ in 0..3 {
    press_where_the_pointer_is(tab)
    wait(pause)
  }

  expect tab.texts(css(".level")) == ["28", "5", "5"]
  expect tab.texts(css("output")) == ["2", "0", "0"]
}
