// Families that are set up by hand.
import json
import ./family { Bird, Handover }
import ./game { Game }
import ./garden { Plant, Planting }
import ./materials { Fiber }
import ./nest { Nest }
import ./samples { all_rows, nest_holding, nest_of }
import ./skills { Skill, Skills }

pub const darzis_skills = Skills(piercing: 91, threading: 88, tightening: 94)

// The garden has almond, lemongrass, teak and cotton, all grown, unless it's given others.
pub fn saved_family(
  sampler: [Nest],
  handovers: [Handover] = [],
  skills: Skills = darzis_skills,
  plants: [Plant] = [:almond, :lemongrass, :teak, :cotton],
  tray: [Fiber] = [:cotton, :cotton, :cotton, :cotton],
  mornings_left: Int = 2,
) -> Text {
  json.fill(
    `{"skills": ?, "garden": {"beds": ?}, "supplies": {"tray": ?, "basket": ["silk"]}, "mornings_left": ?, "sampler": ?, "handovers": ?}`,
    skills,
    plants.map(plant => Planting { plant }),
    tray,
    mornings_left,
    sampler,
    handovers,
  )
}

pub fn read_game(saved: Str) -> Game {
  json.try_decode<Game>(saved) else panic("no game can be like this")
}

pub fn handover_at(turn: Size, gift: Skill = :threading) -> Handover {
  Handover { turn, final_skills: darzis_skills, gift }
}

// The ninth is her first masterpiece. Teak let her down once, and almond never has.
pub fn darzis_ten_nests() -> List<Nest> {
  sound = nest_of(all_rows, :silk, leaf: :almond)
  [nest_of([0], :noodle)] + List.filled(7, sound) + [nest_holding(100), sound]
}

// It's Summer, year 4, with two mornings left.
pub fn darzi_the_master() -> Game { read_game(saved_family(darzis_ten_nests())) }

// It's Spring, year 4, and Sui has just taken over. Darzi trusted cotton most, then silk, then
// grass.
pub fn suis_first_spring(
  tray: [Fiber] = [:cotton, :cotton, :cotton, :cotton],
  skills: Skills = Skills(),
  mornings_left: Int = 0,
) -> Text {
  failed = [Fiber.silk, :grass].map(fiber => nest_of([1, 3, 5], fiber, leaf: :turmeric))
  sampler = failed + List.filled(6, nest_of(all_rows, :cotton)) + [nest_holding(100)]
  saved_family(sampler, [handover_at(9)], skills: skills, tray: tray, mornings_left: mornings_left)
}

// Sui took over in Summer, year 4. Her eighth nest, in Monsoon, year 6, fledged four and held
// this much.
pub fn suis_eighth_nest(grams: Int) -> Text {
  hers = List.filled(7, nest_of(all_rows, :silk)) + [nest_holding(grams)]
  saved_family(darzis_ten_nests() + hers, [handover_at(10)])
}

// Each bird before this one sewed for a year, and ended it with a masterpiece that was just enough.
pub fn forebears_of(bird: Bird) -> (List<Nest>, List<Handover>) {
  var sampler = List<Nest>(), handovers = List<Handover>()
  for at, mother in Bird.all[..Int(bird)] {
    sampler.append(year_ending_in(mother.standard))
    handovers.push(handover_at(sampler.size, gift: Skill.all[at]))
  }

  (sampler, handovers)
}

// Four chicks fledge in the monsoon, from a cradle that holds this much.
pub fn year_ending_in(grams: Int) -> List<Nest> {
  [nest_of([0], :grass), nest_of(all_rows, :grass), nest_holding(grams)]
}
