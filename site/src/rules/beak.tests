import random
import ../fixtures/nests { rungs }
import ./skills { Level }

fn beak_of(skills: Skills, seed: Int = 1, leaf: Leaf = :almond) -> Beak {
  Beak { skills, leaf, rng: random.new(seed) }
}

// A drill would be no use if its skill were raised and another one decided how the move went.
test "how a move goes depends on its own skill, and not on the others" (level: Level, seed: u16) {
  seam = rungs([0], :cotton).seam
  pass = seam.stitches[0].pass
  var pecks = List<Move>(), threadings = List<Move>(), tugs = List<Move>()
  for other in [Level(0), 100] {
    var piercer = beak_of(Skills(piercing: level, threading: other, tightening: other), seed: seed)
    var threader = beak_of(Skills(piercing: other, threading: level, tightening: other), seed: seed)
    var tugger = beak_of(Skills(piercing: other, threading: other, tightening: level), seed: seed)
    pecks.push(piercer.peck(:left, 2))
    threadings.push(threader.thread(pass))
    tugs.push(tugger.tug(seam, 0))
  }

  expect pecks[0] == pecks[1] and threadings[0] == threadings[1] and tugs[0] == tugs[1]
}

fn many_pecks(piercing: Level, leaf: Leaf = :almond) -> List<Move> {
  var beak = beak_of(Skills(piercing: piercing), leaf: leaf)
  List.filled_by(2000, _ => beak.peck(:left, 2))
}

test "a harder leaf turns more pecks aside" {
  (leaf, percent) = each((Leaf.turmeric, 30), (Leaf.almond, 40), (Leaf.teak, 55))
  misses = many_pecks(0, leaf: leaf).count(peck => peck is :miss_leaf(_))
  expect (misses / 20 - percent).abs() <= 3
}

test "she keeps her rows level from 60, and not before" {
  (piercing, is_level) = each((Level(59), false), (Level(60), true))
  expect many_pecks(piercing)
      .all(peck => peck is :pierce(spot) | :miss_leaf(spot) and spot.depth == 35)
    == is_level
}
