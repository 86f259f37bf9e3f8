import test_tabs { css, open_tab, wait }
import ../fixtures/games { Setup, family_of, handover_at, master, suis_eighth_nest, under_way }
import ../fixtures/nests { after_a_gale, all_rows, frail_nest, nest_of, rungs }
import ../fixtures/old_saves { torn_tip }
import ../fixtures/tabs { open_game, open_saved }
import ../rules/family { Bird, Handover }
import ../rules/materials { Strand }
import ../rules/nest { Nest }
import ../rules/seam { Pass }
import ../rules/skills { Skills }

with test_tabs

test "nothing gives the ending away until the player moves on" {
  tab = open_tab("/")
  tab.click("Let her sew a nest")
  expect tab.texts(css(".figures dd")) == ["0", "0", "0 g"] and not tab.is_visible("Abandoned")
  expect tab.texts(css(".record b")) == ["noodle", "grass", "turmeric"]
  tab.click("Skip")
  expect tab.texts(css(".verdict")) == ["Abandoned"] and tab.count(css(".scene .egg")) == 0
  expect tab.is_visible("First try! You’ve helped her sew her first nest.")
  expect tab.count(css(".patch")) == 0
  tab.click("On to Summer, year 1")
  expect tab.count(css(".patch")) == 1
  expect tab.texts(css(".record b"))[0] == "tinsel" and tab.is_visible("3 mornings left")
}

test "the report counts her work, in which a strand of licorice fails and eight of grass hold" {
  tab = open_game(Setup { sampler: List.filled(3, nest_of([], :grass)), skills: master })
  tab.click("Let her sew a nest")
  tab.click("Skip")
  expect tab.texts(css(".figures dd")) == ["12", "8", "40 g"]
  expect tab.texts(css(".score"))
    == ["12 of 12 went right", "9 of 9 went right", "9 of 9 went right"]
  expect tab.count(css(".scene .snug .fiber-grass")) == 8
  expect tab.count(css(".scene .snapped .fiber-licorice")) == 1
  expect tab.texts(css(".verdict")) == ["2 fledged"]
  expect tab.is_visible("She’ll remember what held: licorice, 0 of 1; grass, 8 of 8.")
}

test "the report gives each skill's gain, and any new knack" {
  tab = open_game(Setup { skills: Skills(piercing: 24, threading: 100, tightening: 100) })
  tab.click("Let her sew a nest")
  tab.click("Skip")
  expect tab.texts(css(".gain")) == ["+4", "", ""]
  expect tab.is_visible("A new knack: she pecks again after a miss.")
}

test "the notes say what a cradle must hold, and the report says when it held too little" {
  tab = open_game(Setup { sampler: [frail_nest([])] })
  tab.click("Spring, year 1: Outgrown")
  tab.click("Watch it again")
  expect tab.texts(css(".notes hgroup p")) == [
    "Her cradle of turmeric has to hold 13 g, with no wide gap, before she’ll lay, and at least 23 g once her chicks are grown.",
  ]
  tab.click("Skip")
  expect tab.texts(css(".remark"))[0]
    == "The cradle held only 20 g when she laid, and she and two grown chicks weigh 23 g. She needs more snug stitches, or stronger ones."
}

test "a replay of an old game blames the leaf, where a tear lost the nest" {
  tab = open_saved(torn_tip)
  for label in ["Summer, year 1: Blown open", "Watch it again", "Skip"] { tab.click(label) }
  expect tab.texts(css(".remark"))[0]
    == "The leaf tore. She needs a tougher leaf, or neater piercing."
}

test "Sui's cradle of 119 g is a near miss, and one of 120 g is her masterpiece" {
  goal = "raise four chicks in a monsoon, in a cradle that holds 120 g."
  (grams, is_enough) = each((119, false), (120, true))
  tab = open_game(suis_eighth_nest(grams))
  expect tab.texts(css(".goal"))[0]
    == if is_enough {
      "Sui is a master tailor, and sews on for the love of it."
    } else {
      "Next, help her {goal}"
    }

  tab.click("Monsoon, year 6: 4 fledged")
  tab.click("Watch it again")
  tab.click("Skip")
  expect tab.is_visible(
    "Masterpiece! You’ve helped her raise four chicks in a monsoon, in a cradle that held {grams} g when she laid."
  ) == is_enough
  expect tab.has_text(css(".notes"), "Masterpiece!") == is_enough
  expect tab.is_visible("Her cradle held {grams} g when she laid, and her masterpiece needs 120 g.")
    != is_enough
}

test "a near miss gives what the cradle held when she laid, and not what the wind left" {
  var work = rungs(all_rows, :silk)
  for row in all_rows {
    pass = Pass { ..work.seam.stitches[row].pass, strand: Strand { fiber: :cotton, length: 36 } }
    work.make(:thread(pass))
    work.make(:tug(6 + row, :just_right))
  }

  // This gale snaps four of the six stitches of cotton.
  hers = [nest_of([], :grass), nest_of([], :grass), Nest(work, :teak, :monsoon, 11)]
  tab = open_game(family_of(:dhaga, her_nests: hers))
  for label in ["Monsoon, year 3: 4 fledged", "Watch it again", "Skip"] { tab.click(label) }
  expect tab.texts(css(".figures dd"))[2] == "88 g"
  expect tab.is_visible("Her cradle held 120 g when she laid, and her masterpiece needs 140 g.")
}

test "the report on Darzi's masterpiece gives her own figure, after she has retired" {
  tab = open_game(suis_eighth_nest(119))
  tab.click("Monsoon, year 3: 4 fledged")
  tab.click("Watch it again")
  tab.click("Skip")
  expect tab.texts(css(".news")) == [
    "Masterpiece! You’ve helped her raise four chicks in a monsoon, in a cradle that held 100 g when she laid.",
  ]
}

// Four chicks fledge from the first gale that leaves fifteen stitches of cotton holding 48 g.
fn battered_masterpiece() -> Nest {
  work = rungs(all_rows[..] + all_rows + [1, 3, 5], :cotton)
  after_a_gale(work, :teak, nest => nest.fledglings() == 4 and nest.remains.holding() == 6)
}

test "a masterpiece's report says what it held when she laid, even once her daughter sews" {
  earlier = List.filled(2, nest_of([], :grass))
  goal = "Next, help her raise four chicks in a monsoon, in a cradle that holds 100 g."
  expect open_game(Setup { sampler: earlier + [nest_of(all_rows, :silk)] }).is_visible(goal)

  handovers: List<Handover> = each([], [handover_at(3)])
  tab = open_game(under_way(earlier + [battered_masterpiece()], handovers: handovers))
  for label in ["Monsoon, year 1: 4 fledged", "Watch it again", "Skip"] { tab.click(label) }
  expect tab.texts(css(".figures dd"))[2] == "48 g"
  expect tab.texts(css(".news")) == [
    "Masterpiece! You’ve helped her raise four chicks in a monsoon, in a cradle that held 120 g when she laid.",
  ]
}

test "any bird's report on four chicks in a gale gives what the cradle held when she laid" {
  bird = each(Bird.all)
  stitches = each(16, 21)
  work = rungs(List.filled_by(stitches, at => at % 6), :cotton)
  nest = after_a_gale(work, :teak, it => it.fledglings() == 4 and it.remains.holding() < stitches)
  tab = open_game(family_of(bird, her_nests: List.filled(2, nest_of([], :grass)) + [nest]))
  for label in ["Monsoon, year {Int(bird) + 1}: 4 fledged", "Watch it again", "Skip"] {
    tab.click(label)
  }

  with_grams =
    tab.texts(css(".remark, .news")).filter(line => line.contains(" g ") or line.contains(" g."))
  expect with_grams.size == 1 and with_grams[0].contains("held {8 * stitches} g when she laid")
  expect not with_grams[0].contains("holds")
}

test "the log has the moves that are over, with the newest first" {
  tab = open_game(Setup { skills: master })
  tab.click("Let her sew a nest")
  wait(3800ms)
  lines = tab.texts(css(".log li"))
  expect lines.size == 7
    and lines[..2] == ["She pierces the right edge.", "She pierces the left edge."]
}
