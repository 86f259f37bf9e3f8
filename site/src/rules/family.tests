import ../fixtures/games {
  Setup, darzi_the_master, darzis_skills, darzis_ten_nests, family_of, handover_at, under_way,
  year_ending_in,
}
import ./game { Game }
import ./materials { Fiber }
import ./record { Record }

fn sui_the_beginner() -> Game {
  var game = darzi_the_master()
  expect game.hand_on(:darzi, :threading)
  game
}

test "only a master can hand on" {
  var game = under_way(darzis_ten_nests()[..8]).game()
  before = copy game
  expect not game.hand_on(:darzi, :threading) and game == before
  expect under_way(darzis_ten_nests()[..9]).game().can_hand_on()
}

test "handing on takes no time, and the daughter begins afresh" {
  (before, game) = (darzi_the_master(), sui_the_beginner())
  expect game.bird() == :sui and game.gift_of(:sui) == Skill.threading
  expect game.turn() == 10 and game.mornings_left == 2
  expect game.garden == before.garden and game.supplies == before.supplies
  expect game.skills == Skills(piercing: 5, threading: 5, tightening: 5)
  expect game.record() == Record() and not game.is_master()
  expect before.litter() == [:rubber_band] and game.litter() == List.filled(3, Fiber.rubber_band)
  expect game.nests_of(:darzi).size == 10 and game.nests_of(:sui).is_empty()
}

test "her drills count double in her gift, up to 100, and leave her mother's skills alone" {
  var game = sui_the_beginner()
  _ = game.practice(:threading, 1)
  _ = game.practice(:piercing, 2)
  expect game.skills == Skills(piercing: 13, threading: 21, tightening: 5)
  expect game.skills_of(:darzi) == darzis_skills

  suis_start = under_way(darzis_ten_nests(), handovers: [handover_at(10)])
  var nearly = Setup { ..suis_start, skills: Skills(threading: 97) }.game()
  _ = nearly.practice(:threading, 1)
  expect nearly.skills == Skills(threading: 100)
}

test "a nest counts double in her gift too" {
  var game = darzi_the_master()
  expect game.hand_on(:darzi, :piercing)
  _ = game.build_nest(each(0..5))
  expect game.skills.level(:piercing) == 13 and game.skills.level(:threading) <= 9
}

test "she chooses by her own record, which counts only her own nest" (seed: u16) {
  var game = sui_the_beginner()
  expect darzi_the_master().favorite_leaf() == :almond
  nest = game.build_nest(seed)
  fetched = nest.own_moves().filter_map(move => if move is :thread(pass) | :miss_hole(pass) {
    pass.strand.fiber
  } else {
    none
  })

  expect nest.leaf == :teak and (fetched.is_empty() or fetched[0] == :rubber_band)

  var record = Record()
  record.remember(nest)
  expect game.record() == record and game.litter() == [:licorice]
  expect game.nests_of(:sui) == [nest] and game.nests_of(:darzi) == darzis_ten_nests()
  expect game.bird_at(9) == :darzi and game.bird_at(10) == :sui
}

test "each bird's masterpiece needs 20 g more than her mother's, and Tanka has no daughter" {
  (bird, grams) = each((Bird.darzi, 100), (Bird.sui, 120), (Bird.dhaga, 140), (Bird.tanka, 160))
  if bird != :darzi {
    expect not family_of(bird, her_nests: year_ending_in(grams - 1)).game().is_master()
  }

  var game = family_of(bird, her_nests: year_ending_in(grams)).game()
  expect game.bird() == bird and game.is_master()
  expect game.hand_on(bird, :piercing) == (bird != :tanka)
}

test "a mother who has retired can't hand on again, even once her daughter is a master" {
  var game = family_of(:sui, her_nests: year_ending_in(120)).game()
  expect not game.hand_on(:darzi, :piercing) and game.bird() == :sui
}

test "a family reads back from its saved text" {
  game = sui_the_beginner()
  expect json.try_decode<Game>(json.encode(game)) == game
}

fn reads(sampler: [Nest], handover_turns: [Size]) -> Bool {
  saved = under_way(sampler, handovers: handover_turns.map(turn => handover_at(turn))).saved()
  json.try_decode<Game>(saved) is not none
}

test "a game isn't read unless each retired bird has a masterpiece among her own nests" {
  sampler = [100, 120, 140, 160].flat_map(year_ending_in)
  expect reads(sampler, [3, 6, 9]) and reads(sampler, [5, 12])
  impossible: List<List<Size>> = [[0], [2], [13], [3, 3], [6, 3], [6, 8], [3, 6, 9, 12]]
  for turns in impossible { expect not reads(sampler, turns) }
}

test "nor if her best nest would only have done for her mother" {
  expect not reads(year_ending_in(100) + year_ending_in(119), [3, 6])
}
