// What the page shows when a mother comes to sew the first stitch.
import test_tabs { BrowserTab, becomes_true, css, wait }
import ../fixtures/games {
  Setup, family_of, handover_at, lucky_seed, steady_beak, suis_first_spring, under_way,
}
import ../fixtures/nests { nest_holding, nest_of }
import ../fixtures/old_saves { suis_two_nests }
import ../fixtures/tabs { open_game, open_saved }

with test_tabs

fn rings(tab: BrowserTab) -> List<Text> {
  names: List<Text> = ["darzi", "sui", "dhaga", "tanka"]
  names.filter(name => tab.count(css(".scene .ring-{name}")) > 0)
}

fn comes_to(tab: BrowserTab, caption: Str) -> Bool {
  tab.set_frame_rate(5)
  becomes_true(30s, () => tab.texts(css(".caption")) == [caption])
}

test "after Sui's last peck, Darzi comes, sews a snug stitch of cotton, and leaves" {
  tab = open_game(Setup { ..suis_first_spring(), skills: steady_beak })
  tab.click("Let her sew a nest")
  expect rings(tab) == ["sui"]
  expect comes_to(tab, "Darzi shows her how.") and rings(tab) == ["darzi", "sui"]
  expect tab.count(css(".scene .hole")) == 12 and tab.count(css(".scene .stitch")) == 0
  expect comes_to(tab, "Darzi draws it snug, and flies off.") and rings(tab) == ["darzi", "sui"]
  expect becomes_true(5s, () => rings(tab) == ["sui"])
  expect tab.count(css(".scene .snug .fiber-cotton")) == 1 and tab.count(css(".scene .stitch")) == 1
  expect tab.has_text(css(".caption"), "tinsel")
  for label in ["Skip", "On to Summer, year 4"] { tab.click(label) }
  expect tab.is_visible("3 mornings left")
  expect tab.texts(css(".ring-sui .ribbon")) == ["First try"]
  expect tab.count(css(".ring-sui .patch")) == 1 and tab.count(css(".ring-darzi .patch")) == 9
  tab.reload()
  tab.click(css(".ring-sui .patch"))
  expect tab.is_visible("Darzi sewed stitch 1.")
}

test "the close-up and the replay still have Darzi once Dhaga has taken over" {
  var game = suis_first_spring().game()
  _ = game.build_nest(lucky_seed)
  sampler = game.sampler + [nest_of([], :grass), nest_holding(120)]
  tab = open_game(under_way(sampler, handovers: [handover_at(9), handover_at(12)]))
  expect rings(tab) == ["dhaga"]
  tab.click("Spring, year 4: Abandoned")
  expect tab.is_visible("Darzi sewed stitch 1.")
  expect tab.texts(css("tbody td"))[..3] == ["1", "cotton", "snug"]
  tab.click("Watch it again")
  expect comes_to(tab, "Darzi shows her how.") and rings(tab) == ["darzi", "sui"]
  tab.click("Skip")
  expect rings(tab) == ["sui"]
  expect tab.texts(css(".score"))[1..] == ["5 of 5 went right", "1 of 5 went right"]
}

test "Sui comes to Dhaga's first nest" {
  tab = open_game(Setup { ..family_of(:dhaga), skills: steady_beak, mornings_left: 0 })
  tab.click("Let her sew a nest")
  expect comes_to(tab, "Sui shows her how.") and rings(tab) == ["sui", "dhaga"]
  for label in ["Skip", "On to Summer, year 3"] { tab.click(label) }
  tab.click(css(".ring-dhaga .patch"))
  expect tab.is_visible("Sui sewed stitch 1.")
}

test "the close-up of a nest that she stayed away from doesn't name her" {
  tab = open_game(Setup { ..suis_first_spring(), tray: [], skills: steady_beak })
  for label in ["Let her sew a nest", "Skip", "On to Summer, year 4"] { tab.click(label) }
  tab.click(css(".ring-sui .patch"))
  expect tab.has_text(css("dialog"), "Sewn in") and not tab.has_text(css("dialog"), "Darzi")
}

test "the nests that Sui sewed before there were visits don't have Darzi" {
  tab = open_saved(suis_two_nests)
  expect tab.texts(css(".ribbon")) == ["First try", "First try", "First flight", "Masterpiece"]
  tab.click(each("Spring, year 2: Abandoned", "Summer, year 2: Abandoned"))
  expect tab.has_text(css("dialog"), "Sewn in") and not tab.has_text(css("dialog"), "Darzi")
  tab.set_frame_rate(4)
  for label in ["Watch it again", "Faster"] { tab.click(label) }
  while tab.is_visible("Skip") {
    expect rings(tab) == ["sui"] and not tab.has_text(css(".caption"), "Darzi")
    wait(250ms)
  }
}
