// Games that are set up by hand, to see what the player is advised in them.
import json
import ../rules/game { Game }
import ../rules/garden { Plant, Planting }
import ../rules/materials { Fiber, Leaf }
import ../rules/nest { Nest }
import ../rules/samples { all_rows, nest_of, rungs }
import ../rules/skills { Level, Skills }

// A nest in which one stitch held. Each miss lowers her trust in its fiber and its leaf.
fn past_nest(fiber: Fiber, leaf: Leaf, misses: Int = 0) -> Nest {
  var work = rungs([0], fiber)
  pass = work.seam.stitches[0].pass
  for _ in 0..misses { work.make(:miss_hole(pass)) }
  Nest(work, leaf, :spring, 1)
}

// It's Monsoon, year 2, and she trusts grass, then cotton, then silk. By default, she'll try 11
// stitches in teak, which is her only leaf.
pub fn monsoon(
  tray: List<Fiber>,
  spare: List<Fiber> = [],
  mornings_left: Int = 0,
  threading: Level = 62,
  let_down_by: Leaf = :turmeric,
  first_pot: Plant = :cotton,
) -> Game {
  sampler = List.filled(3, past_nest(:grass, let_down_by))
    + [past_nest(:cotton, let_down_by, misses: 1), past_nest(:silk, let_down_by, misses: 2)]
  beds = grown([first_pot, :lemongrass, :teak, :cotton])
  game_with(Skills(threading: threading), beds, tray, spare, mornings_left, sampler)
}

// It's Spring, year 2, and nothing is spare. She raised four chicks last summer, and if she's a
// master, in the monsoon too.
pub fn spring(
  beds: List<Planting>,
  tray: List<Fiber> = List.filled(4, Fiber.cotton),
  mornings_left: Int = 0,
  is_master: Bool = false,
) -> Game {
  (four_chicks, three_chicks) = (nest_of(all_rows + [1, 2, 3], :silk), nest_of(all_rows, :silk))
  sampler = [three_chicks, four_chicks, if is_master { four_chicks } else { three_chicks }]
  game_with(Skills(threading: 100), beds, tray, [], mornings_left, sampler)
}

pub fn grown(plants: [Plant]) -> List<Planting> { plants.map(plant => Planting { plant }) }

fn game_with(
  skills: Skills,
  beds: List<Planting>,
  tray: List<Fiber>,
  spare: List<Fiber>,
  mornings_left: Int,
  sampler: List<Nest>,
) -> Game {
  saved = json.fill(
    `{"skills": ?, "garden": {"beds": ?}, "supplies": {"tray": ?, "basket": ?}, "mornings_left": ?, "sampler": ?}`,
    skills,
    beds,
    tray,
    spare,
    mornings_left,
    sampler,
  )
  json.try_decode<Game>(saved) else panic("no game can be like this")
}
