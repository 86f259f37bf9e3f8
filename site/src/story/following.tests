// The proofs are about which advice is chosen. The player here has only its words to go by.
import random { Rng }
import ../rules/supplies { garden_fibers }

fn one_of<T: Copy>(choices: [T], edit rng: Rng) -> T {
  if choices.is_empty() { panic("the advice can't be followed") }
  choices[rng.below(choices.size)]
}

// This is none if the words say to let her sew.
fn understand(words: Str, game: Game, edit rng: Rng) -> Step? {
  if words.starts_with("She’s eyeing") or words.ends_with("learn by trying.") { return none }

  beds: List<Bed> = [0, 1, 2, 3]
  free = beds.filter(bed => game.garden.can_replant(bed))
  if Plant.all.first_where(plant => words.contains("Plant {plant.name}")) is some(plant) {
    named = free.filter(bed => match game.garden.beds[bed] {
      some(planting) => words.ends_with("in place of the {planting.plant.name}.")
      none => words.contains("empty pot")
    })

    return :plant(one_of(named, edit rng), plant)
  }

  for fiber in garden_fibers {
    if words.ends_with("Leave out a bundle of {fiber.label}.") { return :leave_out(fiber) }
  }

  if garden_fibers.first_where(fiber => words.contains("reach for {fiber.label}")) is some(weak) {
    offer = garden_fibers.first_where(fiber => words.contains("offer her {fiber.label}"))
    return if offer is some(strong) { :swap(weak, strong) } else { :take_back(weak) }
  }

  for bed in free {
    if Leaf.all.any(leaf => has_grown(game, bed, leaf) and words.contains("trusts {leaf.label}")) {
      others = Plant.all.filter(plant => plant != game.garden.beds[bed]?.plant)
      return :plant(bed, one_of(others, edit rng))
    }
  }

  :practice(one_of(Skill.all.filter(skill => words.contains("her {skill.name}")), edit rng))
}

test "a player who does as the words say is ready to sew in each of nine seasons" (seed: u32) {
  var game = Game(), rng = random.new(seed)
  _ = game.build_nest(seed)
  for _ in 0..9 {
    var seen: List<Game> = [game]
    while understand(advice.advice(game), game, edit rng) is some(step) {
      if step is :swap(_, out) { expect game.supplies.basket.has(out) }
      game = after(game, step, seed)
      expect not seen.has(game)
      seen.push(game)
    }

    _ = game.build_nest(rng.below(1_000_000))
  }
}
