// A finished cradle, and what the bird's inspection, the wind and the chicks did to it.
import json { Json }
import random
import ./calendar { Season }
import ./family { Bird }
import ./materials { Leaf }
import ./moves { Move }
import ./old_measure { passes_old_measure }
import ./ordeal { Ordeal, chick_weights, least_capacity_to_fledge }
import ./retracing { is_history_of, retraces }
import ./safety { bird_weight, egg_weight, is_safe, is_stitched_below, last_stretch }
import ./seam { Seam, Stitch }
import ./sewing { Work }
import ./sketch { sewn, sketch_of }
import ./strength
import ./trials { Trial, course, follows_the_course, grown_chick_weight }
import ./visit { Visit }

pub type Outcome = abandoned | blown_open | outgrown | fledged
pub Outcome is Json

pub type Nest {
  pub readonly leaf: Leaf,
  pub readonly moves: List<Move>,
  pub readonly trials: List<Trial>,
  // The seam as it was when she decided whether to lay, and as it was when she left it.
  pub readonly cradle: Seam,
  pub readonly remains: Seam,
  pub readonly eggs: Int,
  pub readonly outcome: Outcome,
  // Two of the moves are her mother's, if she came.
  pub readonly visit: Visit? = none,
}
  claim if @visit is some(visit) { visit.fits(@moves) }
  // She abandons only an unsafe nest, and lays nothing in it. These claims cover saved nests too,
  // and `is_judged_exactly` has what's true only of a new one.
  claim @outcome != :abandoned or not is_safe(@cradle, @leaf, 2 * egg_weight)
  claim if @outcome == :abandoned { @eggs == 0 } else { 2 <= @eggs <= 4 }
  claim @eggs == 0 or @eggs == safety.eggs_for(strength.capacity(@cradle, @leaf))
  claim @eggs == 0 or passes_old_measure(@cradle, @leaf, @eggs * egg_weight)
  // Her moves and its trials account for both seams. These two claims say the same thing, and the
  // first is the one that can be tested when a saved nest is read.
  claim retraces(@moves, @trials, @cradle, @remains)
  claim is_history_of(@moves, @trials, @cradle, @remains)
  // It's lost only when a trial has left it unsafe. Its chicks fledge only if it came through every
  // trial, and is still safe with them at their heaviest.
  claim follows_the_course(@trials)
  claim match @outcome {
    :abandoned => @trials.size == 1
    :blown_open => 2 <= @trials.size <= 4 and not is_safe(@remains, @leaf, @eggs * egg_weight)
    :outgrown => @trials[@trials.size - 1].strain is :chicks(weight)
      and not is_safe(@remains, @leaf, @eggs * weight)
    :fledged => @trials.size == course.size
      and passes_old_measure(@remains, @leaf, @eggs * grown_chick_weight)
  }

pub Nest is Json

// Wherever the type's claims make do with the old measure, this nest is safe by today's.
pub spec fn Nest.is_judged_exactly(self) -> Bool {
  (@eggs == 0 or is_safe(@cradle, @leaf, @eggs * egg_weight))
    and (@outcome != :fledged or is_safe(@remains, @leaf, @eggs * grown_chick_weight))
}

// No egg is laid beside an open stretch of the seam, or in a cradle too weak for the whole clutch.
pub proof fn no_egg_is_laid_in_danger(nest: Nest, top: Int) {
  require nest.is_judged_exactly() and nest.eggs > 0 and 0 <= top <= last_stretch
  claim is_stitched_below(nest.cradle, top)
  claim strength.capacity(nest.cradle, nest.leaf) >= bird_weight + nest.eggs * egg_weight

  safety.a_safe_cradle_has_no_opening(nest.cradle, nest.leaf, nest.eggs * egg_weight, top)
}

// No chick is counted as fledged from a cradle that it could have fallen out of.
pub proof fn no_chick_fledges_from_a_ruin(nest: Nest, top: Int) {
  require nest.is_judged_exactly() and nest.fledglings() > 0 and 0 <= top <= last_stretch
  claim nest.fledglings() <= nest.eggs
  claim is_stitched_below(nest.remains, top)
  claim every weight in chick_weights {
    strength.capacity(nest.remains, nest.leaf) >= bird_weight + nest.fledglings() * weight
  }

  safety.a_safe_cradle_has_no_opening(nest.remains, nest.leaf, nest.eggs * grown_chick_weight, top)
}

// The page says that she and two grown chicks need 23 g. No brood fledges from less, and a cradle
// that held less never had more than two.
pub proof fn grown_chicks_need_23_grams(nest: Nest) {
  claim least_capacity_to_fledge == 23
  claim if nest.fledglings() > 0 { strength.capacity(nest.remains, nest.leaf) >= 23 }
  claim if nest.outcome == :outgrown and nest.capacity() < 23 { nest.eggs == 2 }
}

pub fn Nest.new(take work: Work, leaf: Leaf, season: Season, seed: Int) -> Nest {
  claim result.moves == old work.moves and result.leaf == leaf and result.visit == old work.visit
  claim result.is_judged_exactly()
  claim result.cradle.holding() <= old work.seam.holding()

  spec moves = work.moves
  var ordeal = Ordeal(work.seam, leaf)
  var rng = random.new(seed)
  ordeal.inspect()
  cradle = copy ordeal.seam
  eggs = safety.clutch_size(cradle, leaf)
  outcome: Outcome = if eggs == 0 {
    :abandoned
  } else if not ordeal.outlasts_wind(season, eggs, edit rng) {
    :blown_open
  } else if not ordeal.outlasts_chicks(eggs) {
    :outgrown
  } else {
    :fledged
  }

  // She judges both seams exactly, and the type asks for less.
  proof old_measure.a_safe_cradle_passes(cradle, leaf, eggs * egg_weight)
  proof old_measure.a_safe_cradle_passes(ordeal.seam, leaf, eggs * grown_chick_weight)
  prove is_history_of(moves, ordeal.trials, cradle, ordeal.seam)
  Nest {
    leaf,
    moves: work.moves,
    trials: ordeal.trials,
    cradle,
    remains: ordeal.seam,
    eggs,
    outcome,
    visit: work.visit,
  }
}

// These two leave out her mother's work.
pub fn Nest.own_moves(self) -> List<Move> {
  visit = @visit else return @moves
  @moves[..visit.at] + @moves[visit.at + 2..]
}

pub fn Nest.own_stitches(self) -> [Stitch] {
  if @visit is none { @remains.stitches } else { @remains.stitches[1..] }
}

// The mother, if it was she who made the move at this position.
pub fn Nest.visitor_at(self, at: Size) -> Bird? {
  visit = try @visit
  if 0 <= at - visit.at <= 1 { visit.mother } else { none }
}

pub fn Nest.fledglings(self) -> Int {
  if @outcome == :fledged { @eggs } else { 0 }
}

pub fn Nest.capacity(self) -> Int { strength.capacity(@cradle, @leaf) }
