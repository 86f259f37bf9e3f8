// A key that's pressed once too often mustn't do anything that can't be undone.
import test_tabs { BrowserTab, css, open_tab, wait }

with test_tabs

fn tab_to(tab: BrowserTab, target: Str) {
  for _ in 0..30 {
    if not tab.is_focused(target) { tab.press("tab") }
  }

  expect tab.is_focused(target)
}

test "Enter or Space on a pot plants nothing, twice or held down, until a plant is chosen" {
  (pot, place) = each(("Pot 2: Lemongrass", 1), ("Pot 3: empty", 2))
  (key, is_held) = each(("enter", false), ("space", false), ("enter", true))
  tab = open_tab("/")
  tab_to(tab, pot)
  if is_held {
    tab.key_down(key)
    for _ in 0..9 { tab.key_repeat(key) }
    tab.key_up(key)
  } else {
    tab.press(key)
    wait(100ms)
    tab.press(key)
  }

  expect tab.texts(css(".bed b")) == ["Turmeric", "Lemongrass", "Empty", "Empty"]
  expect tab.texts(css(".bed small")) == ["grown", "grown", "plant it", "plant it"]

  tab.press("escape")
  tab.press_in(pot, "enter")
  tab_to(tab, "Plant Cotton")
  tab.press("enter")
  expect tab.texts(css(".bed b"))[place] == "Cotton"
  expect tab.texts(css(".bed small"))[place] == "in 2 seasons"
}
