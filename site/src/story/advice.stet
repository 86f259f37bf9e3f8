// The one most useful thing to tell the player while they plan a season.
import ../rules/game { Game }
import ../rules/garden { crop_of }
import ../rules/sewing
import ../rules/supplies { strands_in_a_bundle }

pub fn advice(game: Game) -> Text {
  if game == Game() {
    return "Darzi is a young tailorbird, who has to sew this leaf into a nest. You grow the plants and leave out the fibers. She’ll do the rest, badly at first."
  }

  on_pots(game) else on_quantity(game) else on_fiber(game) else on_leaf(game) else on_practice(game)
}

fn on_pots(game: Game) -> Text? {
  beds = game.garden.beds
  if beds.has(none) {
    return "There’s an empty pot. The strongest plants take seasons to grow, so start early."
  }

  if beds.any(bed => bed is some(planting) and crop_of(planting.plant) is :bundles(_, _)) {
    return none
  }

  "Nothing in the garden gives fiber. Plant lemongrass, cotton or jasmine."
}

fn on_quantity(game: Game) -> Text? {
  if game.supplies.tray.size * strands_in_a_bundle >= sewing.stitches_planned(game.skills) {
    return none
  }

  if game.supplies.basket.is_empty() { return none }
  "She’ll run out of strands before she’s done. Leave out another bundle."
}

fn on_fiber(game: Game) -> Text? {
  record = game.record()
  favorite = try game.supplies.tray.min_by(fiber => record.rank(:fiber(fiber)))
  strongest = try (game.supplies.basket + game.supplies.tray).max_by(fiber => fiber.strength)
  if favorite.strength >= min(game.season().wind, strongest.strength) { return none }
  "She’ll reach for {favorite.label}, which this wind can snap. Leave out less of it, and offer her {strongest.label}."
}

fn on_leaf(game: Game) -> Text? {
  favorite = game.favorite_leaf()
  toughest = try game.garden.leaves().max_by(leaf => leaf.toughness)
  if favorite.toughness >= min(game.season().wind, toughest.toughness) { return none }
  "She trusts {favorite.label}, though {toughest.label} is tougher. She’ll only switch if you dig it up, or it lets her down."
}

fn on_practice(game: Game) -> Text {
  if game.mornings_left > 0 and game.skills.most_in_need() is some(skill) {
    return "There’s still time to practice, and her {skill.name} could use it."
  }

  "She’s eyeing that {game.favorite_leaf().label} leaf. Let her sew when you’re ready."
}
