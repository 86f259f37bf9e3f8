import test_tabs { css, open_tab, wait }
import ../fixtures/games { Setup }
import ../fixtures/nests { after_a_gale, all_rows, rungs }
import ../fixtures/tabs { open_game, sew }
import ../rules/materials { Strand }
import ../rules/moves { Move }
import ../rules/nest { Nest }
import ../rules/seam { Pass, Spot }

with test_tabs

// Each caption of the nest's replay, with the cry that the picture had by the end of it, or "".
fn captions_and_cries(nest: Nest) -> List<(Text, Text)> {
  tab = open_game(Setup { sampler: [nest] })
  tab.set_frame_rate(10)
  tab.click(css(".patch"))
  tab.click("Watch it again")
  var seen = List<(Text, Text)>()
  while tab.is_visible("Skip") {
    (caption, cry) = (tab.texts(css(".caption"))[0], tab.texts(css(".scene .cry")).join(" "))
    if seen.last() == some((caption, "")) { _ = seen.pop() }
    if seen.last() != some((caption, cry)) { seen.push((caption, cry)) }
    wait(100ms)
  }

  seen
}

test "each blunder writes its own cry on the picture, and a move that goes right has none" {
  set_time_limit(120s)
  var work = rungs([0], :grass)
  pass = work.seam.stitches[0].pass
  moves: List<Move> = [
    :miss_leaf(Spot { side: :left, inset: 8, depth: 21 }),
    :miss_hole(pass),
    :thread(Pass { ..pass, strand: Strand { fiber: :cotton, length: 31 } }),
    :thread(pass),
    :tug(1, :too_weak),
    :tug(1, :too_hard(:snap(1))),
    :tug(0, :too_hard(:tear(0))),
  ]
  for move in moves { work.make(move) }
  expect captions_and_cries(Nest(work, :teak, :spring, 1))[..11] == [
    ("She pierces the left edge.", ""),
    ("She pierces the right edge.", ""),
    ("She threads 36 mm of grass across 32 mm.", ""),
    ("She draws it snug.", ""),
    ("Her beak skids off the leaf.", "Bonk!"),
    ("She misses the second hole, and leaves the grass dangling.", "Missed!"),
    ("31 mm of cotton won’t reach across 32 mm.", "Too short!"),
    ("She threads 36 mm of grass across 32 mm.", ""),
    ("A timid tug leaves it slack.", "Flop."),
    ("She pulls too hard, and it snaps.", "Snap!"),
    ("She pulls too hard, and rips the leaf.", "Rrrip!"),
  ]
}

test "a gust that tears one hole takes both of the stitches that share it" {
  set_time_limit(120s)
  var work = rungs(all_rows, :silk)
  work.make(:thread(work.seam.stitches[0].pass))
  nest = after_a_gale(work, :almond, it => it.trials[1].damage == [:tear(1)])
  expect captions_and_cries(nest).first_where(((caption, _)) => caption.starts_with("A gust"))
    == some(("A gust swings the cradle. 2 stitches give way.", "Rrrip!"))
}

test "in Darzi's first six seasons, the litter comes by turns, and it rains in each monsoon" {
  tab = open_tab("/")
  for (litter, bits, is_raining) in [
    ("noodle", 3, false),
    ("tinsel", 1, false),
    ("rubber band", 1, true),
    ("licorice", 1, false),
    ("noodle", 1, false),
    ("tinsel", 1, true),
  ] {
    expect tab.is_visible("A bit of {litter} has blown in, too.")
    expect tab.count(css(".tray .fiber-{litter.replace(" ", "_")}")) == bits
    expect tab.count(css(".tray .thread:not(.fiber-grass)")) == bits
    expect (tab.count(css(".scene .rain")) > 0) == is_raining
    sew(tab)
  }
}
