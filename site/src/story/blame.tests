import ../fixtures/games { read_game }
import ../fixtures/nests { after_a_gale, all_rows, frail_nest, nest_of, snug_stitches }
import ../fixtures/old_saves { torn_tip }
import ../rules/game { Game }
import ../rules/gaps { gaps_in }
import ../rules/materials { Fiber }
import ../rules/nest { Outcome }
import ../rules/seam { Damage }
import ../rules/skills { Skill }
import ../rules/strength { grip }

const blames_leaf = "The leaf tore. She needs a tougher leaf, or neater piercing."
const blames_fiber = "The fiber broke. She needs a stronger one, or more snug stitches."

const blames_both =
  "Both the leaf and the fiber gave way. She needs a tougher leaf, and a stronger fiber."

test "a lost cradle is blamed on whichever of its leaf and its fiber gave way" {
  torn = diagnosis(nest_of([1, 3, 5], :silk, leaf: :turmeric, season: :monsoon)) else ""
  snapped = diagnosis(nest_of(all_rows, :grass, season: :monsoon)) else ""
  expect torn.starts_with("The leaf tore") and snapped.starts_with("The fiber broke")
  expect diagnosis(nest_of(all_rows, :grass)) is none
}

fn damage_after_laying(nest: Nest) -> List<List<Damage>> {
  nest.trials[1..].map(trial => trial.damage)
}

// The gale does just this damage to these `snug_stitches`, gust by gust, and loses the eggs.
fn blown_open(stitches: [(Fiber, u8, u8, u8)], gusts: List<List<Damage>>) -> Nest {
  after_a_gale(
    snug_stitches(stitches),
    :almond,
    nest => nest.outcome == :blown_open and damage_after_laying(nest) == gusts,
  )
}

fn gaps_left(nest: Nest) -> List<Text> { gaps_in(nest.remains).map(gap => gap.label()) }

test "a tear that lost the eggs is blamed on the leaf, though a strand snapped first" {
  nest = read_game(torn_tip).sampler[1]
  expect (nest.capacity(), nest.eggs) == (24, 2) and gaps_left(nest) == ["37 mm"]
  expect damage_after_laying(nest) == [[:snap(3)], [:tear(10)]]
  expect diagnosis(nest) == blames_leaf
}

test "a snap that lost the eggs is blamed on the fiber, though the same gust tore the leaf" {
  nest = blown_open(
    [
      (:cotton, 7, 8, 8), (:cotton, 21, 21, 2), (:cotton, 35, 35, 8), (:cotton, 51, 51, 6),
      (:grass, 62, 62, 8),
    ],
    [[:tear(3), :snap(4)]],
  )
  expect (nest.capacity(), nest.eggs) == (31, 2) and gaps_left(nest) == ["33 mm"]
  expect diagnosis(nest) == blames_fiber
}

test "both are blamed if neither alone would have lost the eggs" {
  nest = blown_open(
    [(:cotton, 14, 14, 3), (:cotton, 28, 28, 5), (:cotton, 56, 56, 5), (:grass, 70, 70, 8)],
    [[:tear(1)], [:snap(3)]],
  )
  expect (nest.capacity(), nest.eggs) == (21, 2) and gaps_left(nest) == []
  expect diagnosis(nest) == blames_both
}

test "both are blamed if either alone would have lost the eggs" {
  nest = blown_open(
    [(:cotton, 6, 7, 3), (:grass, 35, 35, 8), (:cotton, 64, 64, 8), (:cotton, 76, 77, 3)],
    [[:tear(1), :snap(1), :tear(7)]],
  )
  expect nest.eggs == 2 and diagnosis(nest) == blames_both
}

// Whether the cradle would have been safe with these stitches gone, from the README's own figures.
fn would_have_held(nest: Nest, gone: [Int]) -> Bool {
  var half_millimeters: List<Int> = [0, 168], grams = 0
  for at, stitch in nest.cradle.stitches {
    if not stitch.state.is_holding or gone.has(at) { continue }
    (left, right) = (nest.cradle.holes[stitch.pass.left], nest.cradle.holes[stitch.pass.right])
    half_millimeters.push(Int(left.spot.depth) + right.spot.depth)
    grams += grip(nest.cradle, nest.leaf, stitch)
  }

  half_millimeters.sort()
  each_of_the_brood = [0, 2, 2, 2, 3, 5, 7][nest.trials.size - 1]
  grams >= 9 + nest.eggs * each_of_the_brood and every at in 1..half_millimeters.size {
    half_millimeters[at] - half_millimeters[at - 1] <= 64
  }
}

// The stitches that tore out after she laid, and those that snapped, from watching each trial.
fn tears_and_snaps(nest: Nest) -> (List<Int>, List<Int>) {
  var tears = List<Int>(), snaps = List<Int>()
  for damage in nest.trials[1..].flat_map(trial => trial.damage) {
    for at, stitch in nest.cradle.stitches {
      if not stitch.state.is_holding or tears.has(at) or snaps.has(at) { continue }
      if damage == :snap(at) { snaps.push(at) }
      if damage == :tear(stitch.pass.left) or damage == :tear(stitch.pass.right) { tears.push(at) }
    }
  }

  (tears, snaps)
}

fn fair_blame(nest: Nest) -> Text {
  (tears, snaps) = tears_and_snaps(nest)
  if snaps.is_empty() { return blames_leaf }
  if tears.is_empty() { return blames_fiber }
  match (would_have_held(nest, tears), would_have_held(nest, snaps)) {
    (false, true) => blames_leaf
    (true, false) => blames_fiber
    else => blames_both
  }
}

test "every lost nest of many games is blamed as the README says" {
  set_time_limit(120s)
  var mixed_cases = Set<(Outcome, Text)>()
  for seed in 0..300 {
    var game = Game()
    game.plant(2, :cotton)
    for turn in 0..8 {
      game.leave_out(:cotton)
      for skill in Skill.all { _ = game.practice(skill, seed) }
      nest = game.build_nest(8 * seed + turn)
      is_too_weak = nest.outcome == :outgrown and nest.capacity() < 23
      if nest.outcome is :abandoned | :fledged or is_too_weak { continue }
      expect diagnosis(nest) == fair_blame(nest)
      (tears, snaps) = tears_and_snaps(nest)
      if tears.size > 0 and snaps.size > 0 { mixed_cases.add((nest.outcome, fair_blame(nest))) }
    }
  }

  // Where both gave way, each verdict has come up in the wind, and each under the chicks.
  expect mixed_cases.size == 6
}

test "a cradle that never could have held grown chicks is said to have been too weak" {
  nest = frail_nest([])
  expect nest.eggs == 2 and nest.outcome == :outgrown
  expect diagnosis(nest)
    == "The cradle held only 20 g when she laid, and she and two grown chicks weigh 23 g. She needs more snug stitches, or stronger ones."
}

test "it's said to have been too weak even if its leaf tore" {
  nest = nest_of([1, 3, 5], :silk, leaf: :turmeric)
  expect positions_lost(nest, :torn).size == 3
  expect (diagnosis(nest) else "").starts_with("The cradle held only 21 g")
}

test "an outgrown cradle is too weak at 22 g, and at 23 or 24 is blamed on what gave way" {
  nests = [frail_nest([:grass]), frail_nest([:cotton]), frail_nest([:grass, :grass])]
  expect nests.map(nest => nest.capacity()) == [22, 23, 24]
  expect nests.all(nest => nest.outcome == :outgrown)
  expect (diagnosis(nests[0]) else "").starts_with("The cradle held only 22 g")

  // The cotton's tear alone leaves 20 g, which is enough for eggs, but not for these chicks.
  expect tears_and_snaps(nests[1]) == ([4], [0, 1, 2, 3])
  expect diagnosis(nests[1]) == blames_both and diagnosis(nests[2]) == blames_fiber
}

test "the chicks aren't mentioned if a weak cradle was blown open or abandoned" {
  blown = nest_of([1, 3, 5], :grass, season: :monsoon)
  expect blown.capacity() == 15 and blown.outcome == :blown_open
  expect diagnosis(blown) == blames_fiber and diagnosis(nest_of([0], :grass)) is none
}
