// Games that are set up by hand, to see what the player is advised in them.
import json
import ../rules/game { Game }
import ../rules/garden { Plant, Planting }
import ../rules/materials { Fiber, Leaf }
import ../rules/nest { Nest }
import ../rules/samples { rungs }
import ../rules/skills { Level, Skills }

// A nest in which one stitch held. Each miss lowers her trust in its fiber and its leaf.
fn past_nest(fiber: Fiber, leaf: Leaf, misses: Int = 0) -> Nest {
  var work = rungs([0], fiber)
  pass = work.seam.stitches[0].pass
  for _ in 0..misses { work.make(:miss_hole(pass)) }
  Nest(work, leaf, :spring, 1)
}

// It's Monsoon, year 2, and she trusts grass, then cotton, then silk. By default, she'll try 11
// stitches in teak.
pub fn monsoon(
  tray: List<Fiber>,
  spare: List<Fiber> = [],
  mornings_left: Int = 0,
  threading: Level = 62,
  let_down_by: Leaf = :turmeric,
) -> Game {
  plants: List<Plant> = [:turmeric, :lemongrass, :teak, :cotton]
  sampler = List.filled(3, past_nest(:grass, let_down_by))
    + [past_nest(:cotton, let_down_by, misses: 1), past_nest(:silk, let_down_by, misses: 2)]
  saved = json.fill(
    `{"skills": ?, "garden": {"beds": ?}, "supplies": {"tray": ?, "basket": ?}, "mornings_left": ?, "sampler": ?}`,
    Skills(threading: threading),
    plants.map(plant => Planting { plant }),
    tray,
    spare,
    mornings_left,
    sampler,
  )
  json.try_decode<Game>(saved) else panic("no game can be like this")
}
