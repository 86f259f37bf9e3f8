// Sums up a season for the player.
import ../rules/family { is_full_monsoon_brood }
import ../rules/game { Game }
import ../rules/materials { Fiber }
import ../rules/nest { Nest }
import ../rules/record { Record }
import ../rules/skills { Knack, Skill, Skills, skill_of, uses }
import ./script

pub fn verdict(nest: Nest) -> Text {
  match nest.outcome {
    :abandoned => "Abandoned"
    :blown_open => "Blown open"
    :outgrown => "Outgrown"
    :fledged => "{nest.fledglings()} fledged"
  }
}

// How one skill served her in a nest. Any blunder is hers, since her mother makes none.
pub fn score(nest: Nest, skill: Skill) -> Text {
  tries = uses(nest.own_moves(), skill)
  if tries == 0 { return "not used" }
  blunders = script.of_nest(nest)
    .count(beat => beat.is_blunder() and beat.action is :move(move) and skill_of(move) == skill)
  "{tries - blunders} of {tries} went right"
}

// What this nest alone adds to her record.
pub fn memories(nest: Nest) -> Text {
  var record = Record()
  record.remember(nest)
  tallies = Fiber.all.filter_map(fiber => {
    tally = record.tally(:fiber(fiber))
    if tally.tried > 0 { "{fiber.label}, {tally.held} of {tally.tried}" } else { none }
  })

  if tallies.is_empty() {
    "She tried no fiber."
  } else {
    "She’ll remember what held: {tallies.join("; ")}."
  }
}

// For a nest that only a stronger cradle would have made her first masterpiece.
pub fn near_miss(game: Game, turn: Size) -> Text? {
  (bird, nest) = (game.bird_at(turn), try game.sampler.get(turn))
  is_master_by_then = game.masterpiece_of(bird) is some(first) and first <= turn
  if is_master_by_then or not is_full_monsoon_brood(nest, turn) { return none }
  "Her cradle held {nest.capacity()} g when she laid, and her masterpiece needs {bird.standard} g."
}

pub fn news_of_knacks(before: Skills, after: Skills) -> List<Text> {
  Knack.all
    .filter(knack => after.has(knack) and not before.has(knack))
    .map(knack => "A new knack: she {knack.label}.")
}
