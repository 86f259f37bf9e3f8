import ../fixtures/nests { after_a_gale, snug_stitches }
import ../fixtures/games { family_of, year_ending_in }
import ../fixtures/nests { all_rows, nest_holding, nest_of, rungs, visited_nest }
import ../rules/seam { Spot }

test "a score leaves out the blunders, and says when a skill wasn't used" {
  var work = rungs([], :grass)
  spot = Spot { side: :left, inset: 8, depth: 7 }
  work.make(:miss_leaf(spot))
  work.make(:miss_leaf(spot))
  work.make(:pierce(spot))
  nest = Nest(work, :teak, :spring, 1)
  expect score(nest, :piercing) == "1 of 3 went right" and score(nest, :threading) == "not used"
}

test "her scores and her memories leave out her mother's stitch" {
  nest = visited_nest(:darzi)
  expect Skill.all.map(skill => score(nest, skill))
    == ["4 of 4 went right", "1 of 1 went right", "1 of 1 went right"]
  expect memories(nest) == "She’ll remember what held: grass, 1 of 1."
}

test "only four chicks in a monsoon are a near miss, and only until she's a master" {
  light = nest_holding(139)
  years = [light, light, nest_of(all_rows, :silk), light, light, light]
  game = family_of(:dhaga, her_nests: years + year_ending_in(140) + year_ending_in(139)).game()
  expect List.filled_by(game.turn(), turn => turn).filter(turn => near_miss(game, turn) is not none)
    == [11]
  expect near_miss(game, 11)
    == "Her cradle held 139 g when she laid, and her masterpiece needs 140 g."
}
