import ../rules/samples { rungs }
import ../rules/seam { Spot }

test "a score leaves out the blunders, and says when a skill wasn't used" {
  var work = rungs([], :grass)
  spot = Spot { side: :left, inset: 8, depth: 7 }
  work.make(:miss_leaf(spot))
  work.make(:miss_leaf(spot))
  work.make(:pierce(spot))
  nest = Nest(work, :teak, :spring, 1)
  expect score(nest, :piercing) == "1 of 3 went right" and score(nest, :threading) == "not used"
}
