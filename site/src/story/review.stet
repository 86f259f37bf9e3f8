// Sums up a season for the player.
import ../rules/family { is_full_monsoon_brood }
import ../rules/game { Game }
import ../rules/materials { Fiber }
import ../rules/nest { Nest }
import ../rules/ordeal { least_capacity_to_fledge }
import ../rules/record { Record }
import ../rules/safety { egg_weight, is_safe }
import ../rules/seam { State }
import ../rules/skills { Knack, Skill, Skills, skill_of, uses }
import ./script

pub fn verdict(nest: Nest) -> Text {
  match nest.outcome {
    :abandoned => "Abandoned"
    :blown_open => "Blown open"
    :outgrown => "Outgrown"
    :fledged => "{nest.fledglings()} fledged"
  }
}

// How one skill served her in a nest. Any blunder is hers, since her mother makes none.
pub fn score(nest: Nest, skill: Skill) -> Text {
  tries = uses(nest.own_moves(), skill)
  if tries == 0 { return "not used" }
  blunders = script.of_nest(nest)
    .count(beat => beat.is_blunder() and beat.action is :move(move) and skill_of(move) == skill)
  "{tries - blunders} of {tries} went right"
}

// What this nest alone adds to her record.
pub fn memories(nest: Nest) -> Text {
  var record = Record()
  record.remember(nest)
  tallies = Fiber.all.filter_map(fiber => {
    tally = record.tally(:fiber(fiber))
    if tally.tried > 0 { "{fiber.label}, {tally.held} of {tally.tried}" } else { none }
  })

  if tallies.is_empty() {
    "She tried no fiber."
  } else {
    "She’ll remember what held: {tallies.join("; ")}."
  }
}

// Why a cradle that she laid in didn't last.
pub fn diagnosis(nest: Nest) -> Text? {
  if nest.outcome is :abandoned | :fledged { return none }
  if nest.outcome == :outgrown and nest.capacity() < least_capacity_to_fledge {
    "The cradle held only {nest.capacity()} g when she laid, and she and two grown chicks weigh {least_capacity_to_fledge} g. She needs more snug stitches, or stronger ones."
  } else {
    (try culprit(nest)).remark
  }
}

table Culprit | remark: Str {
  leaf        | "The leaf tore. She needs a tougher leaf, or neater piercing."
  fiber       | "The fiber broke. She needs a stronger one, or more snug stitches."
  both        | "Both the leaf and the fiber gave way. She needs a tougher leaf, and a stronger fiber."
}

// Some stitch held when she laid, and ended up like this.
spec fn gave_way(nest: Nest, state: State) -> Bool {
  any at, stitch in nest.cradle.stitches {
    stitch.state is :slack | :snug and nest.remains.stitches[at].state == state
  }
}

fn culprit(nest: Nest) -> Culprit? {
  // No material is blamed unless it gave way after she laid, and if either did, something is.
  claim if result is some(:leaf | :both) { gave_way(nest, :torn) }
  claim if result is some(:fiber | :both) { gave_way(nest, :snapped) }
  claim (result is none) == (not gave_way(nest, :torn) and not gave_way(nest, :snapped))

  (torn, snapped) = (lost(nest, :torn), lost(nest, :snapped))
  if torn.is_empty() and snapped.is_empty() { return none }
  if snapped.is_empty() { return :leaf }
  if torn.is_empty() { return :fiber }
  match (is_safe_without(nest, torn), is_safe_without(nest, snapped)) {
    (false, true) => :leaf
    (true, false) => :fiber
    else => :both
  }
}

// The positions of the stitches that gave way like this after she laid.
fn lost(nest: Nest, state: State) -> List<Size> {
  claim result.is_empty() == not gave_way(nest, state)

  var found = List<Size>()
  for at, stitch in nest.cradle.stitches {
    if stitch.state.is_holding and nest.remains.stitches[at].state == state { found.push(at) }
  }

  found
}

// Whether losing just these stitches would have left it safe, for the brood at its last trial.
fn is_safe_without(nest: Nest, stitches: [Size]) -> Bool {
  // They're all snapped here, since a tear would also take any other stitch in the same hole.
  var seam = copy nest.cradle
  for at in stitches { seam.suffer(:snap(at)) }
  weight = if nest.trials.last()?.strain is some(:chicks(grams)) { grams } else { egg_weight }
  is_safe(seam, nest.leaf, nest.eggs * weight)
}

// For a nest that only a stronger cradle would have made her first masterpiece.
pub fn near_miss(game: Game, turn: Size) -> Text? {
  (bird, nest) = (game.bird_at(turn), try game.sampler.get(turn))
  is_master_by_then = game.masterpiece_of(bird) is some(first) and first <= turn
  if is_master_by_then or not is_full_monsoon_brood(nest, turn) { return none }
  "Her cradle held {nest.capacity()} g when she laid, and her masterpiece needs {bird.standard} g."
}

pub fn news_of_knacks(before: Skills, after: Skills) -> List<Text> {
  Knack.all
    .filter(knack => after.has(knack) and not before.has(knack))
    .map(knack => "A new knack: she {knack.label}.")
}
