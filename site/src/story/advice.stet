// The one most useful thing to tell the player while they plan a season.
import ../rules/game { Game }
import ../rules/garden { Garden, Plant, crop_of, pot_count }
import ../rules/materials { Fiber, Leaf }
import ../rules/sewing
import ../rules/skills { Skill }
import ../rules/supplies { strands_in_a_bundle }

pub type Advice =
  | welcome
  | pot_almond
  | pot_cotton
  | grow_fiber(spare: Plant)
  | leave_out_more(Fiber)
  | swap(weak: Fiber, strong: Fiber)
  | take_back(weak: Fiber)
  | dig_up(weak: Leaf, tough: Leaf)
  | practice(Skill)
  | grow_tough_leaf(spare: Plant)
  | retire_turmeric
  | sew(Leaf)
  | sew_anyway

pub const welcome = "Darzi is a young tailorbird, who has to sew this leaf into a nest. You grow the plants and leave out the fibers. She’ll do the rest, badly at first. Almond and cotton would suit the empty pots."

pub fn advice_text(game: Game) -> Text {
  match choose_advice(game) {
    :welcome => welcome
    :pot_almond => "There’s an empty pot. Plant almond, for a tougher leaf."
    :pot_cotton => "There’s an empty pot. Plant cotton, for a sound thread."
    :grow_fiber(spare) =>
      "Nothing in the garden gives fiber. Plant cotton in place of the {spare.name}."
    :leave_out_more(fiber) =>
      "She’ll run out of strands before she’s done. Leave out a bundle of {fiber.label}."
    :swap(weak, strong) => "She’ll reach for {weak.label}, which this wind can snap. Leave out less of it, and offer her {strong.label}."
    :take_back(weak) =>
      "She’ll reach for {weak.label}, which this wind can snap. Leave out less of it."
    :dig_up(weak, tough) => "She trusts {weak.label}, though {tough.label} is tougher. She’ll only switch if you dig it up, or it lets her down."
    :practice(skill) => "There’s still time to practice, and her {skill.name} could use it."
    :grow_tough_leaf(spare) =>
      "Turmeric often tears in a gale. Plant almond in place of the {spare.name}."
    :retire_turmeric => "She has a tougher leaf now. Plant cotton in place of the turmeric."
    :sew(leaf) => "She’s eyeing that {leaf.label} leaf. Let her sew when you’re ready.{hint(game)}"
    :sew_anyway => "She’ll run out of strands, and there are none to spare this season. She can still learn by trying.{hint(game)}"
  }
}

fn hint(game: Game) -> Text {
  if needs_teak_and_jasmine(game) { " Her masterpiece calls for teak and jasmine." } else { "" }
}

// Sixteen stitches of cotton hold 128 g, which is too little for the last two birds.
pub fn needs_teak_and_jasmine(game: Game) -> Bool {
  has_both = has_plant(game.garden, :teak) and has_plant(game.garden, :jasmine)
  game.bird() is :dhaga | :tanka and not has_both and not game.is_master()
}

pub fn choose_advice(game: Game) -> Advice {
  if game == Game() { return :welcome }
  on_pots(game)
    else on_quantity(game)
    else on_fiber(game)
    else on_leaf(game)
    else on_practice(game)
    else on_mastery(game)
    else last_advice(game)
}

// A seedling counts.
fn has_plant(garden: Garden, plant: Plant) -> Bool { garden.pots.any(pot => pot?.plant == plant) }

fn has_tough_plant(garden: Garden) -> Bool {
  has_plant(garden, :almond) or has_plant(garden, :teak)
}

const least_needed_first: List<Plant> = [:turmeric, :lemongrass, :jasmine, :cotton, :almond, :teak]

fn can_dig_up(garden: Garden, plant: Plant) -> Bool {
  any pot in 0..pot_count { garden.pots[pot]?.plant == plant and garden.can_replant(pot) }
}

fn spare_plant(garden: Garden) -> Plant {
  proved require not garden.pots.has(none)
  claim can_dig_up(garden, result)
  claim if can_dig_up(garden, :turmeric) { result == :turmeric }
  claim never panics

  least_needed_first.first_where(plant => can_dig_up(garden, plant))
    else panic("only one pot can have her last grown leaf")
}

fn on_pots(game: Game) -> Advice? {
  pots = game.garden.pots
  if pots.has(none) {
    return if has_tough_plant(game.garden) { :pot_cotton } else { :pot_almond }
  }

  if pots.any(pot => pot is some(planting) and crop_of(planting.plant) is :bundles(_, _)) {
    return none
  }

  :grow_fiber(spare_plant(game.garden))
}

// This is negative if she'll run out. Litter doesn't count.
fn strands_left_over(game: Game) -> Int {
  game.supplies.tray.size * strands_in_a_bundle - sewing.stitches_planned(game.skills)
}

fn strongest_spare(game: Game) -> Fiber? { game.supplies.basket.max_by(fiber => fiber.strength) }

fn on_quantity(game: Game) -> Advice? {
  if strands_left_over(game) >= 0 { return none }
  :leave_out_more(try strongest_spare(game))
}

fn on_fiber(game: Game) -> Advice? {
  record = game.record()
  favorite = try game.supplies.tray.min_by(fiber => record.rank(:fiber(fiber)))
  if favorite.strength >= game.season().wind { return none }

  // A stronger fiber is no help in a leaf that tears first.
  if favorite.strength > game.favorite_leaf().toughness { return none }

  if strongest_spare(game) is some(spare) and spare.strength > favorite.strength {
    return :swap(favorite, spare)
  }

  has_stronger = game.supplies.tray.any(fiber => fiber.strength > favorite.strength)
  if not has_stronger or strands_left_over(game) < strands_in_a_bundle { return none }
  :take_back(favorite)
}

fn on_leaf(game: Game) -> Advice? {
  favorite = game.favorite_leaf()
  toughest = try game.garden.leaves().max_by(leaf => leaf.toughness)
  if favorite.toughness >= min(game.season().wind, toughest.toughness) { return none }
  :dig_up(favorite, toughest)
}

fn on_practice(game: Game) -> Advice? {
  if game.mornings_left == 0 { return none }
  :practice(try game.skills.most_in_need())
}

// A masterpiece has to come through a gale, so she needs a tough leaf, and no turmeric to prefer.
fn on_mastery(game: Game) -> Advice? {
  proved require not game.garden.pots.has(none)

  if game.is_master() { return none }
  if not has_tough_plant(game.garden) { return :grow_tough_leaf(spare_plant(game.garden)) }

  has_tough_leaf = game.garden.leaves().any(leaf => leaf is :almond | :teak)
  if has_tough_leaf and has_plant(game.garden, :turmeric) { :retire_turmeric } else { none }
}

fn last_advice(game: Game) -> Advice {
  if strands_left_over(game) < 0 { :sew_anyway } else { :sew(game.favorite_leaf()) }
}
