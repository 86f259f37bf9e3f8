import ../rules/samples { all_rows, nest_of, rungs }
import ../rules/seam { Spot }

test "a score leaves out the blunders, and says when a skill wasn't used" {
  var work = rungs([], :grass)
  spot = Spot { side: :left, inset: 8, depth: 7 }
  work.make(:miss_leaf(spot))
  work.make(:miss_leaf(spot))
  work.make(:pierce(spot))
  nest = Nest(work, :teak, :spring, 1)
  expect score(nest, :piercing) == "1 of 3 went right" and score(nest, :threading) == "not used"
}

test "a lost cradle is blamed on whichever of its leaf and its fiber gave way" {
  torn = diagnosis(nest_of([1, 3, 5], :silk, leaf: :turmeric)) else ""
  snapped = diagnosis(nest_of(all_rows, :grass, season: :monsoon)) else ""
  expect torn.starts_with("The leaf tore") and snapped.starts_with("The fiber broke")
  expect diagnosis(nest_of(all_rows, :grass)) is none
}
