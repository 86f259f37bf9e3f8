// The proofs are about which advice is chosen. The player here has only its words to go by.
import random { Rng }
import ../rules/family { Bird }
import ../rules/supplies { garden_fibers }

fn one_of<T: Copy>(choices: [T], edit rng: Rng) -> T {
  if choices.is_empty() { panic("the advice can't be followed") }
  choices[rng.below(choices.size)]
}

// This is none if the words say to let her sew.
fn understand(words: Str, game: Game, edit rng: Rng) -> Step? {
  if words.starts_with("She’s eyeing") or words.contains("learn by trying.") { return none }

  pots: List<Pot> = [0, 1, 2, 3]
  free = pots.filter(pot => game.garden.can_replant(pot))
  if Plant.all.first_where(plant => words.contains("Plant {plant.name}")) is some(plant) {
    named = free.filter(pot => match game.garden.pots[pot] {
      some(planting) => words.ends_with("in place of the {planting.plant.name}.")
      none => words.contains("empty pot")
    })

    return :plant(one_of(named, edit rng), plant)
  }

  for fiber in garden_fibers {
    if words.ends_with("Leave out a bundle of {fiber.label}.") { return :leave_out(fiber) }
  }

  if garden_fibers.first_where(fiber => words.contains("reach for {fiber.label}")) is some(weak) {
    offer = garden_fibers.first_where(fiber => words.contains("offer her {fiber.label}"))
    return if offer is some(strong) { :swap(weak, strong) } else { :take_back(weak) }
  }

  for pot in free {
    if Leaf.all.any(leaf => has_grown(game, pot, leaf) and words.contains("trusts {leaf.label}")) {
      others = Plant.all.filter(plant => plant != game.garden.pots[pot]?.plant)
      return :plant(pot, one_of(others, edit rng))
    }
  }

  :practice(one_of(Skill.all.filter(skill => words.contains("her {skill.name}")), edit rng))
}

test "a player who does as the words say is ready to sew in each of nine seasons" (seed: u32) {
  var game = Game(), rng = random.new(seed)
  _ = game.build_nest(seed)
  for _ in 0..9 {
    var seen: List<Game> = [game]
    while understand(advice.advice_text(game), game, edit rng) is some(step) {
      if step is :swap(_, out) { expect game.supplies.basket.has(out) }
      game = after(game, step, seed)
      expect not seen.has(game)
      seen.push(game)
    }

    _ = game.build_nest(rng.below(1_000_000))
  }
}

// The player fills the two empty pots, and from then on does just as the words say.
fn is_master_in_18_seasons(third: Plant, fourth: Plant, seed: Int) -> Bool {
  var game = Game(), rng = random.new(seed)
  game.plant(2, third)
  game.plant(3, fourth)
  for _ in 0..18 {
    while understand(advice.advice_text(game), game, edit rng) is some(step) {
      expect is_possible(game, step)
      game = after(game, step, rng.below(1_000_000_000))
    }

    is_monsoon = game.season() == :monsoon
    if game.build_nest(rng.below(1_000_000_000)).fledglings() == 4 and is_monsoon { return true }
  }

  false
}

test "a player who fills the pots as advised makes her a master in 95 games of 100" {
  games = List.filled_by(100, seed => is_master_in_18_seasons(:almond, :cotton, seed))
  expect games.count(is_master => is_master) >= 95
}

// This tries each of the 36 ways to fill the pots equally often. The rate is only about 95.5%, so
// it takes many games to tell. If a change to her luck tips it under, measure more before judging.
test "so does a player who fills them by guessing" {
  set_time_limit(120s)
  games = List.filled_by(
    3600,
    seed => is_master_in_18_seasons(Plant.all[seed % 6], Plant.all[seed / 6 % 6], seed),
  )
  expect games.count(is_master => is_master) * 100 >= 95 * games.size
}

// This player has solved the puzzle. The garden is teak, cotton and two of jasmine, and silk is
// saved for the monsoon, once she can sew crosses.
fn plan_for_a_masterpiece(edit game: Game, edit rng: Rng) {
  wanted: List<(Pot, Plant)> = [(2, :teak), (3, :cotton), (1, :jasmine), (0, :jasmine)]
  for (pot, plant) in wanted {
    if game.garden.pots[pot]?.plant != plant { game.plant(pot, plant) }
  }

  while game.mornings_left > 0 and game.skills.most_in_need() is some(skill) {
    _ = game.practice(skill, rng.below(1_000_000_000))
  }

  for fiber in copy game.supplies.tray { game.take_back(fiber) }
  if game.season() == :monsoon and game.skills.has(:cross_stitch) {
    for _ in 0..3 { game.leave_out(:silk) }
    for _ in 0..2 { game.leave_out(:cotton) }
  } else {
    game.leave_out(:cotton)
  }
}

test "with the right tray, all four birds become masters" {
  var game = Game(), rng = random.new(each(0..10))
  for bird in Bird.all {
    while not game.is_master() {
      expect game.nests_of(bird).size < 36
      plan_for_a_masterpiece(edit game, edit rng)
      promised = game.best_capacity()
      expect game.build_nest(rng.below(1_000_000_000)).capacity() <= promised
    }

    expect game.hand_on(bird, one_of(Skill.all, edit rng)) == (bird != :tanka)
  }
}
