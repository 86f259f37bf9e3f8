// A key that's pressed once too often mustn't do anything that can't be undone.
import test_tabs { BrowserTab, css, open_tab, wait }
import ../fixtures/games { darzis_ten_nests, under_way }
import ../fixtures/tabs { open_saved }
import ../fixtures/windows { Screen }

with test_tabs

fn tab_to(tab: BrowserTab, target: Str) {
  for _ in 0..30 {
    if not tab.is_focused(target) { tab.press("tab") }
  }

  expect tab.is_focused(target)
}

test "Enter or Space on a pot plants nothing, twice or held down, until a plant is chosen" {
  (pot, place) = each(("Pot 2: Lemongrass", 1), ("Pot 3: empty", 2))
  (key, is_held) = each(("enter", false), ("space", false), ("enter", true))
  tab = open_tab("/")
  tab_to(tab, pot)
  if is_held {
    tab.key_down(key)
    for _ in 0..9 { tab.key_repeat(key) }
    tab.key_up(key)
  } else {
    tab.press(key)
    wait(100ms)
    tab.press(key)
  }

  expect tab.texts(css(".pot b")) == ["Turmeric", "Lemongrass", "Empty", "Empty"]
  expect tab.texts(css(".pot small")) == ["grown", "grown", "plant it", "plant it"]

  tab.press("escape")
  tab.press_in(pot, "enter")
  tab_to(tab, "Plant Cotton")
  tab.press("enter")
  expect tab.texts(css(".pot b"))[place] == "Cotton"
  expect tab.texts(css(".pot small"))[place] == "in 2 seasons"
}

test "in a short window, a pot's dialog opens on its warning" {
  screen = Screen(844, 390)
  tab = open_tab("/")
  tab.resize(screen.width, screen.height)
  tab.click("Pot 2: Lemongrass")
  expect tab.is_focused("Leave it") and screen.shows(tab, css(".seeds > p"))
}

// This finds the dialogs by trying every control, so that it covers one that's added later.
test "no dialog opens on a button that changes the game" {
  set_time_limit(120s)
  key = each("enter", "space")
  saved = under_way(darzis_ten_nests()).saved()
  tab = open_saved(saved)
  var dialogs_seen = 0
  for place in 1..=tab.count(css("button:enabled")) {
    tab.store(:local, "tailorbird", saved)
    tab.reload()
    for _ in 0..place { tab.press("tab") }
    tab.press(key)
    wait(100ms)
    if tab.count(css("dialog[open]")) == 0 { continue }
    dialogs_seen += 1
    tab.press(key)
    wait(100ms)
    is_unchanged = tab.stored(:local, "tailorbird") == saved
    expect is_unchanged
  }

  // They're for an apprentice, four pots, sewing early, ten nests and starting over.
  expect dialogs_seen == 17
}
