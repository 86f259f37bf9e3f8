import json
import test_tabs { becomes_true, css, open_tab, wait }
import ../fixtures/games { Setup, master }
import ../fixtures/nests { nest_of }
import ../fixtures/situations { monsoon }
import ../fixtures/tabs { open_game, open_saved }
import ../rules/skills { Skills }

with test_tabs

test "a drill plays move by move, and stands still while it's paused" {
  tab = open_game(Setup { skills: Skills(piercing: 99) })
  tab.click("Practice piercing")
  wait(900ms)
  tab.click("Pause")
  wait(5s)
  expect tab.count(css(".scene .hole")) == 2 and tab.is_visible("She pierces the right edge.")
  tab.click("Resume")
  wait(5s)
  expect tab.count(css(".scene .hole")) == 4 and tab.count(css(".scene .stitch")) == 0
  expect not tab.is_visible("Pause") and tab.is_disabled("Practice piercing")
}

test "Faster plays three times as fast" {
  tab = open_game(Setup { skills: Skills(piercing: 99) })
  tab.click("Practice piercing")
  tab.click("Faster")
  wait(520ms)
  expect tab.count(css(".scene .hole")) == 3
}

test "a new show isn't paused, and is still fast until the page is reloaded" {
  tab = open_tab("/")
  for label in ["Practice piercing", "Faster", "Pause", "Let her sew a nest"] { tab.click(label) }
  expect tab.is_visible(css(".notes")) and tab.is_visible("Pause")
  expect becomes_true(1s, () => tab.count(css(".log li")) > 0)
  expect tab.attribute("Faster", "aria-pressed") == "true"
  tab.reload()
  tab.click("Practice piercing")
  expect tab.attribute("Faster", "aria-pressed") == "false"
}

test "a second drill takes over from a paused one, and both count" {
  tab = open_tab("/")
  tab.click("Practice piercing")
  wait(2s)
  tab.click("Pause")
  tab.click("Practice threading")
  expect tab.is_visible("Pause") and tab.count(css(".scene .stitch, .scene .loose-end")) == 0
  tab.click("Skip")
  expect tab.count(css(".scene .stitch, .scene .loose-end")) == 4
  expect tab.texts(css(".level")) == ["13", "13", "5"]
}

test "a sound nest has eggs in the wind, then chicks, and then fledglings" {
  tab = open_game(Setup { sampler: List.filled(3, nest_of([0], :licorice)), skills: master })
  tab.set_frame_rate(5)
  tab.click("Let her sew a nest")
  expect becomes_true(60s, () => tab.count(css(".streak")) == 4)
  expect tab.count(css(".scene .egg")) == 2 and tab.count(css(".scene .chick")) == 0
  expect becomes_true(20s, () => tab.count(css(".scene .chick")) == 2)
  expect tab.count(css(".scene .egg")) == 0
  expect becomes_true(20s, () => tab.count(css(".scene .fledgling")) == 2)
}

test "once a drill is over, the picture shows the player's tray again" {
  tab = open_tab("/")
  tab.click("Practice piercing")
  tab.click("Skip")
  tab.click("Leave out cotton")
  expect tab.count(css(".tray .fiber-grass")) == 2 and tab.count(css(".tray .fiber-cotton")) == 1
}

test "with only grass to spare in a monsoon, the advice settles on one tray" {
  ready = "She’s eyeing that teak leaf. Let her sew when you’re ready."
  tab = open_saved(json.encode(monsoon([:cotton, :cotton], spare: [:grass, :grass, :grass])))
  expect tab.is_visible("Monsoon, year 2")
  expect tab.is_visible("She’ll run out of strands before she’s done. Leave out a bundle of grass.")
  tab.click("Leave out grass")
  expect tab.is_visible(ready)
  tab.click("Leave out grass")
  expect tab.is_visible("She’ll reach for grass, which this wind can snap. Leave out less of it.")
  tab.click("Take back grass")
  expect tab.is_visible(ready)
}

test "the advice names each plant, and the pots' buttons can do as it says" {
  tab = open_tab("/")
  for label in ["Pot 3: empty", "Plant Cotton"] { tab.click(label) }
  expect tab.is_visible("There’s an empty pot. Plant almond, for a tougher leaf.")
  for label in ["Pot 4: empty", "Plant Cotton"] { tab.click(label) }
  for _ in 0..3 { tab.click("Practice piercing") }
  tab.click("Skip")
  expect tab.is_visible("Turmeric often tears in a gale. Plant almond in place of the lemongrass.")
  for label in ["Pot 2: Lemongrass", "Plant Almond"] { tab.click(label) }
  expect tab.is_visible("She’s eyeing that turmeric leaf. Let her sew when you’re ready.")
}

test "a player with no bundles is told so, and can still let her sew" {
  tab = open_tab("/")
  for label in [
    "Pot 2: Lemongrass",
    "Plant Jasmine",
    "Pot 3: empty",
    "Plant Teak",
    "Pot 4: empty",
    "Plant Almond",
    "Leave out grass",
    "Leave out cotton",
    "Leave out cotton",
    "Let her sew a nest",
    "Skip",
    "On to Summer, year 1",
  ] {
    tab.click(label)
  }

  for _ in 0..3 { tab.click("Practice piercing") }
  tab.click("Skip")
  expect tab.is_visible(
    "She’ll run out of strands, and there are none to spare this season. She can still learn by trying."
  )
  tab.click("Let her sew a nest")
  tab.click("Skip")
  expect tab.is_visible("On to Monsoon, year 1") and tab.texts(css(".gain"))[0] == "+4"
}
