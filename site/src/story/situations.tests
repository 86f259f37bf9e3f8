// Games that are set up by hand, to see what the player is advised in them.
import json
import ../rules/game { Game }
import ../rules/garden { Plant, Planting }
import ../rules/materials { Fiber, Leaf }
import ../rules/nest { Nest }
import ../rules/samples { rungs }
import ../rules/skills { Skills }

// A past season, in which one stitch held. Each miss lowers her trust in its fiber and its leaf.
pub data Memory { fiber: Fiber, leaf: Leaf = :turmeric, misses: Int = 0 } where 0 <= misses <= 3

fn Memory.nest(self) -> Nest {
  var work = rungs([0], @fiber)
  pass = work.seam.stitches[0].pass
  for _ in 0..@misses { work.make(:miss_hole(pass)) }
  Nest(work, @leaf, :spring, 1)
}

pub fn game_with(
  skills: Skills,
  beds: List<Planting?>,
  tray: List<Fiber>,
  basket: List<Fiber>,
  mornings_left: Int,
  memories: [Memory],
) -> Game {
  saved = json.fill(
    `{"skills": ?, "garden": {"beds": ?}, "supplies": {"tray": ?, "basket": ?}, "mornings_left": ?, "sampler": ?}`,
    skills,
    beds,
    tray,
    basket,
    mornings_left,
    memories.map(memory => memory.nest()),
  )
  json.try_decode<Game>(saved) else panic("no game can be like this")
}

// It's Monsoon, year 2. She'll try 11 stitches in teak, and trusts grass, then cotton, then silk.
pub fn monsoon(tray: List<Fiber>, spare: List<Fiber> = [], mornings_left: Int = 0) -> Game {
  plants: List<Plant> = [:turmeric, :lemongrass, :teak, :cotton]
  memories = List.filled(3, Memory { fiber: :grass })
    + [Memory { fiber: :cotton, misses: 1 }, Memory { fiber: :silk, misses: 2 }]
  beds = plants.map(plant => some(Planting { plant }))
  game_with(Skills(threading: 62), beds, tray, spare, mornings_left, memories)
}
