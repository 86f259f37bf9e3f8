// Sums up a season for the player.
import ../rules/nest { Nest }
import ../rules/skills { Knack, Skill, Skills, skill_of, uses }
import ./script

pub fn verdict(nest: Nest) -> Text {
  match nest.outcome {
    :abandoned => "Abandoned"
    :blown_open => "Blown open"
    :outgrown => "Outgrown"
    :fledged => "{nest.fledglings()} fledged"
  }
}

// How one skill served her in a nest.
pub fn score(nest: Nest, skill: Skill) -> Text {
  tries = uses(nest.moves, skill)
  if tries == 0 { return "not used" }
  blunders = script.of_nest(nest)
    .count(beat => beat.is_blunder() and beat.action is :move(move) and skill_of(move) == skill)
  "{tries - blunders} of {tries} went right"
}

pub fn news_of_knacks(before: Skills, after: Skills) -> List<Text> {
  Knack.all
    .filter(knack => after.has(knack) and not before.has(knack))
    .map(knack => "A new knack: she {knack.label}.")
}
