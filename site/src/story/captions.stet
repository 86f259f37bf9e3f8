// The words that go with each beat.
import ../rules/moves { Move }
import ../rules/nest { Outcome }
import ../rules/safety
import ../rules/seam { Damage, Seam }
import ../rules/trials { Trial }
import ./script { Beat }

pub fn caption(beat: Beat) -> Text {
  if beat.visitor is some(mother) {
    deed = if beat.is_tug() { "draws it snug, and flies off" } else { "shows her how" }
    return "{mother.label} {deed}."
  }

  match beat.action {
    :move(move) => describe_move(move, beat.before)
    :trial(trial) => describe_trial(trial, beat.before.holding() - beat.after.holding())
    :lay => "It will do. She lays {beat.brood.count} speckled eggs."
    :ending(outcome) => ending(outcome, beat.brood.count, beat.after)
    :rest => "That’s enough for one morning."
  }
}

fn describe_move(move: Move, seam: Seam) -> Text {
  match move {
    :pierce(spot) => "She pierces the {spot.side.name} edge."
    :miss_leaf(_) => "Her beak skids off the leaf."
    :thread(pass) => {
      strand = "{pass.strand.length} mm of {pass.strand.fiber.label}"
      span = "{seam.span(pass)} mm"
      if seam.can_join(pass) {
        "She threads {strand} across {span}."
      } else {
        "{strand} won’t reach across {span}."
      }
    }
    :miss_hole(pass) =>
      "She misses the second hole, and leaves the {pass.strand.fiber.label} dangling."
    :tug(_, :just_right) => "She draws it snug."
    :tug(_, :too_weak) => "A timid tug leaves it slack."
    :tug(_, :too_hard(:snap(_))) => "She pulls too hard, and it snaps."
    :tug(_, :too_hard(:tear(_))) => "She pulls too hard, and rips the leaf."
  }
}

fn describe_trial(trial: Trial, lost: Int) -> Text {
  strain = match trial.strain {
    :inspection => "She tests her work."
    :gust => "A gust swings the cradle."
    :chicks(weight) => "The chicks weigh {weight} g each."
  }

  toll = if lost == 0 { "Nothing gives" } else { lost.with_noun("stitch gives", "stitches give") }
  "{strain} {toll} way."
}

pub fn ending(outcome: Outcome, eggs: Int, remains: Seam) -> Text {
  match outcome {
    :abandoned if safety.has_gap(remains) =>
      "An egg could fall through that gap. She abandons the nest without laying."
    :abandoned => "It wouldn’t bear her and two eggs. She abandons the nest without laying."
    :blown_open => "The wind pulls the seam open, and her {eggs} eggs are lost."
    :outgrown =>
      "The cradle gives, and {eggs} chicks tumble onto the lawn. You rear them in a shoebox."
    :fledged => "The cradle holds, and {eggs} young tailorbirds fly."
  }
}

// The sound effect that's written on the picture when something goes wrong.
pub fn cry(beat: Beat) -> Text? {
  match beat.action {
    :move(:miss_leaf(_)) => "Bonk!"
    :move(:miss_hole(_)) => "Missed!"
    :move(:thread(_)) if beat.is_blunder() => "Too short!"
    :move(:tug(_, :too_weak)) => "Flop."
    :move(:tug(_, :too_hard(damage))) => sound_of(damage)
    :trial(trial) => sound_of(try trial.damage.first())
    else => none
  }
}

fn sound_of(damage: Damage) -> Text {
  if damage is :snap(_) { "Snap!" } else { "Rrrip!" }
}
