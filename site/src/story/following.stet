// What it means to do as the advice says, and the proofs that it's always possible and comes to an
// end, and that what it says is true. None of this runs in the page.
import ../rules/game { Game }
import ../rules/garden { Plant, Planting, Pot, crop_of, pot_count }
import ../rules/materials { Fiber, Leaf }
import ../rules/seam { Seam }
import ../rules/sewing { stitches_planned }
import ../rules/skills { Skill }
import ../rules/strength { grip, safe_inset, weak_point }
import ../rules/supplies { strands_in_a_bundle }
import ./advice { choose_advice, needs_teak_and_jasmine }

// One thing that the player can do. A swap takes two presses, and is done once both are made.
pub type Step =
  | plant(Pot, Plant)
  | leave_out(Fiber)
  | take_back(Fiber)
  | swap(back: Fiber, out: Fiber)
  | practice(Skill)

// The game lets the player take this step now.
fn is_possible(game: Game, step: Step) -> Bool {
  match step {
    :plant(pot, plant) => game.garden.can_replant(pot) and game.garden.pots[pot]?.plant != plant
    :leave_out(fiber) => game.supplies.can_leave_out(fiber)
    :take_back(fiber) => game.supplies.tray.has(fiber)
    :swap(back, out) => game.supplies.tray.has(back) and game.supplies.basket.has(out)
    :practice(skill) => game.mornings_left > 0 and game.skills.level(skill) < 100
  }
}

fn has_grown(game: Game, pot: Pot, leaf: Leaf) -> Bool {
  planting = game.garden.pots[pot] else return false
  planting.seasons_left == 0 and crop_of(planting.plant) == :leaves(leaf)
}

// Where the advice leaves a choice of pot or plant, it asks for any of them.
spec fn is_asked_for(game: Game, step: Step) -> Bool {
  match (choose_advice(game), step) {
    (:pot_almond, :plant(pot, :almond)) => game.garden.pots[pot] is none
    (:pot_cotton, :plant(pot, :cotton)) => game.garden.pots[pot] is none
    (:grow_fiber(spare), :plant(pot, :cotton)) => game.garden.pots[pot]?.plant == spare
    (:leave_out_more(strongest), :leave_out(fiber)) => fiber == strongest
    (:swap(weak, strong), :swap(back, out)) => back == weak and out == strong
    (:take_back(weak), :take_back(fiber)) => fiber == weak
    (:dig_up(weak, _), :plant(pot, _)) => has_grown(game, pot, weak)
    (:practice(weakest), :practice(skill)) => skill == weakest
    (:grow_tough_leaf(spare), :plant(pot, :almond)) => game.garden.pots[pot]?.plant == spare
    (:retire_turmeric, :plant(pot, :cotton)) => game.garden.pots[pot]?.plant == Plant.turmeric
    else => false
  }
}

spec fn can_plant_as_asked(game: Game, plant: Plant) -> Bool {
  any pot in 0..pot_count {
    is_asked_for(game, :plant(pot, plant)) and is_possible(game, :plant(pot, plant))
  }
}

fn after(game: Game, step: Step, seed: Int) -> Game {
  var next = game
  match step {
    :plant(pot, plant) => next.plant(pot, plant)
    :leave_out(fiber) => next.leave_out(fiber)
    :take_back(fiber) => next.take_back(fiber)
    :swap(back, out) => {
      next.take_back(back)
      next.leave_out(out)
    }
    :practice(skill) => _ = next.practice(skill, seed)
  }

  next
}

// The advice never asks for something that the player can't do.
pub proof fn advice_can_be_followed(game: Game) {
  require choose_advice(game) is not :welcome | :sew(_) | :sew_anyway
  claim any step: Step { is_asked_for(game, step) and is_possible(game, step) }

  spec given = choose_advice(game)
  prove if given is :pot_almond { can_plant_as_asked(game, :almond) }
  prove if given is :pot_cotton { can_plant_as_asked(game, :cotton) }
  prove if given is :grow_fiber(_) { can_plant_as_asked(game, :cotton) }
  prove if given is :grow_tough_leaf(_) { can_plant_as_asked(game, :almond) }
  prove if given is :retire_turmeric { can_plant_as_asked(game, :cotton) }
  prove if given is :dig_up(_, _) { can_plant_as_asked(game, :cotton) }

  prove if given is :leave_out_more(fiber) { is_possible(game, :leave_out(fiber)) }
  prove if given is :swap(weak, strong) { is_possible(game, :swap(weak, strong)) }
  prove if given is :take_back(weak) { is_possible(game, :take_back(weak)) }
  prove if given is :practice(skill) { is_possible(game, :practice(skill)) }
}

// Seedlings count in these three.
spec fn grows(game: Game, plant: Plant) -> Bool {
  any pot in 0..pot_count { game.garden.pots[pot]?.plant == plant }
}

spec fn grows_tough(game: Game) -> Bool { grows(game, :almond) or grows(game, :teak) }

spec fn grows_fiber(game: Game) -> Bool {
  grows(game, :lemongrass) or grows(game, :cotton) or grows(game, :jasmine)
}

// Two pieces of advice can't undo each other by digging up what the other asked for.
pub proof fn following_keeps_what_she_needs(game: Game, step: Step, seed: Int) {
  require is_asked_for(game, step) and is_possible(game, step)
  claim if grows_tough(game) and after(game, step, seed) returns next { grows_tough(next) }
  claim if grows_fiber(game) and after(game, step, seed) returns next { grows_fiber(next) }

  if step is :plant(pot, plant) {
    prove if grows_tough(game) {
      plant is :almond | :teak or any other in 0..pot_count {
        other != pot and game.garden.pots[other]?.plant is some(:almond | :teak)
      }
    }

    prove if grows_fiber(game) {
      plant == :cotton or any other in 0..pot_count {
        other != pot and game.garden.pots[other]?.plant is some(:lemongrass | :cotton | :jasmine)
      }
    }
  } else {
    prove if after(game, step, seed) returns next { next.garden == game.garden }
  }
}

// An empty pot or a grown leaf may become a leafy seedling, and that may make way for a fiber.
spec fn replantings_left(pot: Planting?) -> Int {
  planting = pot else return 2
  if crop_of(planting.plant) is :bundles(_, _) {
    0
  } else if planting.seasons_left > 0 {
    1
  } else {
    2
  }
}

// No part of this is negative, so it can't get smaller forever. A later part may grow when an
// earlier one shrinks, as when a drill makes her plan more stitches.
spec fn work_left(game: Game) -> (Int, Int, Int, Int) {
  claim result.0 >= 0 and result.1 >= 0 and result.2 >= 0 and result.3 >= 0

  tray = game.supplies.tray

  // Her first tough plant may take the place of a fiber, which is one step back and two forward.
  replantings = game.garden.pots.sum(replantings_left) + (if grows_tough(game) { 0 } else { 2 })
  bundles_off = (tray.size - stitches_planned(game.skills).ceil_div(strands_in_a_bundle)).abs()
  weakness = tray.sum(fiber => Fiber.silk.strength - fiber.strength)
  (game.mornings_left, replantings, bundles_off, weakness)
}

// Whichever way the player does as it says, there's less left to do.
pub proof fn following_comes_to_an_end(game: Game, step: Step, seed: Int) {
  require is_asked_for(game, step) and is_possible(game, step)
  claim if after(game, step, seed) returns next { work_left(next) < work_left(game) }

  following_keeps_what_she_needs(game, step, seed)
  prove if step is :practice(_) and after(game, step, seed) returns next {
    next.mornings_left < game.mornings_left
  }

  prove if step is :take_back(_) and after(game, step, seed) returns next {
    next.supplies.tray.size == game.supplies.tray.size - 1
  }

  prove if step is :swap(_, _) and after(game, step, seed) returns next {
    next.supplies.tray.size == game.supplies.tray.size
  }

  prove if step is :plant(_, _) and after(game, step, seed) returns next {
    work_left(next) < work_left(game)
  }

  prove if step is :leave_out(_) and after(game, step, seed) returns next {
    work_left(next) < work_left(game)
  }

  prove if step is :take_back(_) and after(game, step, seed) returns next {
    work_left(next) < work_left(game)
  }
}

// She's sent to sew with strands for every stitch, or else with all that the player has.
pub proof fn last_advice_is_true(game: Game) {
  spec has_enough = game.supplies.tray.size * strands_in_a_bundle >= stitches_planned(game.skills)
  claim if choose_advice(game) is :sew(_) { has_enough }
  claim if choose_advice(game) is :sew_anyway { not has_enough and game.supplies.basket.is_empty() }
}

spec fn has_her_masterpiece(game: Game) -> Bool {
  any turn, nest in game.sampler {
    turn >= (game.handovers.last()?.turn else 0)
      and turn % 3 == 2
      and nest.fledglings() == 4
      and nest.capacity() >= 100 + 20 * game.handovers.size
  }
}

// Until she's a master, the player isn't told that all is well in a garden that holds her back.
// Once she is, the player isn't asked to change it for that.
pub proof fn garden_is_fit_for_mastery(game: Game) {
  spec is_master = has_her_masterpiece(game)
  spec has_tough_leaf = any pot in 0..pot_count {
    has_grown(game, pot, :almond) or has_grown(game, pot, :teak)
  }

  claim if choose_advice(game) is :sew(_) | :sew_anyway and not is_master {
    grows_fiber(game) and grows_tough(game) and not (has_tough_leaf and grows(game, :turmeric))
  }

  claim if choose_advice(game) is :grow_tough_leaf(_) { not is_master and not grows_tough(game) }
  claim if choose_advice(game) is :retire_turmeric { not is_master and has_tough_leaf }
}

// Only Dhaga and Tanka are said to need teak and jasmine, and only until they have them.
pub proof fn teak_and_jasmine_are_named_when_needed(game: Game) {
  spec has_both = grows(game, :teak) and grows(game, :jasmine)
  claim needs_teak_and_jasmine(game)
    == (game.handovers.size >= 2 and not has_her_masterpiece(game) and not has_both)
}

// The bundle that it asks for is never weaker than another that's spare.
pub proof fn strongest_bundle_is_named(game: Game) {
  claim if choose_advice(game) is :leave_out_more(named) {
    every fiber in game.supplies.basket { fiber.strength <= named.strength }
  }
}

// When the advice says that the wind can snap a fiber, a gust can break even a well-placed stitch
// of it in the leaf that she'll choose, and it's the fiber that gives way.
pub proof fn fiber_warning_is_true(game: Game, seam: Seam, at: Size) {
  require at < seam.stitches.size

  spec stitch = seam.stitches[at]

  require seam.holes[stitch.pass.left].spot.inset >= safe_inset
  require seam.holes[stitch.pass.right].spot.inset >= safe_inset
  require choose_advice(game) is :swap(weak, _) | :take_back(weak)
    and weak == stitch.pass.strand.fiber

  claim grip(seam, game.favorite_leaf(), stitch) < game.season().wind
  claim weak_point(seam, game.favorite_leaf(), at) == :snap(at)
}
