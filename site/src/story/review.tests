import ../rules/families { forebears_of, read_game, saved_family, year_ending_in }
import ../rules/samples { all_rows, frail_nest, nest_holding, nest_of, rungs, visited_nest }
import ../rules/seam { Spot }

const fiber_broke =
  "The fiber broke before the leaf tore. She needs a stronger one, or more snug stitches."

test "a score leaves out the blunders, and says when a skill wasn't used" {
  var work = rungs([], :grass)
  spot = Spot { side: :left, inset: 8, depth: 7 }
  work.make(:miss_leaf(spot))
  work.make(:miss_leaf(spot))
  work.make(:pierce(spot))
  nest = Nest(work, :teak, :spring, 1)
  expect score(nest, :piercing) == "1 of 3 went right" and score(nest, :threading) == "not used"
}

test "her scores and her memories leave out her mother's stitch" {
  nest = visited_nest(:darzi)
  expect Skill.all.map(skill => score(nest, skill))
    == ["4 of 4 went right", "1 of 1 went right", "1 of 1 went right"]
  expect memories(nest) == "She’ll remember what held: grass, 1 of 1."
}

test "a lost cradle is blamed on whichever of its leaf and its fiber gave way" {
  torn = diagnosis(nest_of([1, 3, 5], :silk, leaf: :turmeric, season: :monsoon)) else ""
  snapped = diagnosis(nest_of(all_rows, :grass, season: :monsoon)) else ""
  expect torn.starts_with("The leaf tore") and snapped.starts_with("The fiber broke")
  expect diagnosis(nest_of(all_rows, :grass)) is none
}

test "a cradle that never could have held grown chicks is said to have been too weak" {
  nest = frail_nest([])
  expect nest.eggs == 2 and nest.outcome == :outgrown
  expect diagnosis(nest)
    == "The cradle held only 20 g when she laid, and she and two grown chicks weigh 23 g. She needs more snug stitches, or stronger ones."
}

test "it's said to have been too weak even if its leaf tore" {
  nest = nest_of([1, 3, 5], :silk, leaf: :turmeric)
  expect lost(nest, :torn) == 3
  expect (diagnosis(nest) else "").starts_with("The cradle held only 21 g")
}

test "an outgrown cradle is too weak at 22 g, and at 23 or 24 is blamed on what gave way" {
  nests = [frail_nest([:grass]), frail_nest([:cotton]), frail_nest([:grass, :grass])]
  expect nests.map(nest => nest.capacity()) == [22, 23, 24]
  expect nests.all(nest => nest.outcome == :outgrown)
  expect (diagnosis(nests[0]) else "").starts_with("The cradle held only 22 g")
  expect diagnosis(nests[1]) == fiber_broke and diagnosis(nests[2]) == fiber_broke
}

test "the chicks aren't mentioned if a weak cradle was blown open or abandoned" {
  blown = nest_of([1, 3, 5], :grass, season: :monsoon)
  expect blown.capacity() == 15 and blown.outcome == :blown_open
  expect diagnosis(blown) == fiber_broke and diagnosis(nest_of([0], :grass)) is none
}

test "only four chicks in a monsoon are a near miss, and only until she's a master" {
  (earlier, handovers) = forebears_of(:dhaga)
  light = nest_holding(139)
  years = [light, light, nest_of(all_rows, :silk), light, light, light]
  game =
    read_game(saved_family(earlier + years + year_ending_in(140) + year_ending_in(139), handovers))
  expect List.filled_by(game.turn(), turn => turn).filter(turn => near_miss(game, turn) is not none)
    == [11]
  expect near_miss(game, 11)
    == "Her cradle held 139 g when she laid, and her masterpiece needs 140 g."
}
