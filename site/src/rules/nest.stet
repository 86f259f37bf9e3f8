// A finished cradle, and what the bird's inspection, the wind and the chicks did to it.
import json { Json }
import random { Rng }
import ./calendar { Season }
import ./materials { Leaf }
import ./moves { Move }
import ./safety { bird_weight, crossing, dangerous_gap, egg_weight, is_safe }
import ./seam { Damage, Seam, seam_length }
import ./sewing { Work }
import ./strength

// These are in grams.
const inspection_tug = 2
pub const chick_weights: List<Int> = [3, 5, 7]

const gust_count = 3

pub type Outcome = abandoned | blown_open | outgrown | fledged
pub Outcome is Json

pub type Strain = inspection | gust | chicks(weight: Int)
pub Strain is Json

pub data Trial is Json { strain: Strain, damage: List<Damage> }

pub type Nest {
  pub readonly leaf: Leaf,
  pub readonly moves: List<Move>,
  pub readonly trials: List<Trial>,
  // The seam as it was when she decided whether to lay, and as it was when she left it.
  pub readonly cradle: Seam,
  pub readonly remains: Seam,
  pub readonly eggs: Int,
  pub readonly outcome: Outcome,
}
  // She abandons every unsafe nest and no other, and lays nothing in one that she abandons.
  claim (@outcome == :abandoned) == not is_safe(@cradle, @leaf, 2 * egg_weight)
  claim if @outcome == :abandoned { @eggs == 0 } else { 2 <= @eggs <= 4 }
  claim @eggs == 0 or is_safe(@cradle, @leaf, @eggs * egg_weight)

pub Nest is Json

// No egg is laid beside an open stretch of the seam, or in a cradle too weak for the whole clutch.
pub proof fn no_egg_is_laid_in_danger(nest: Nest, top: Int) {
  require nest.eggs > 0 and 0 <= top and top + dangerous_gap <= seam_length
  claim any stitch in nest.cradle.stitches {
    stitch.state.is_holding and top <= crossing(nest.cradle, stitch) <= top + dangerous_gap
  }

  claim strength.capacity(nest.cradle, nest.leaf) >= bird_weight + nest.eggs * egg_weight

  prove not safety.has_gap(nest.cradle)
  prove safety.is_closed_below(nest.cradle, top)
}

pub fn Nest.new(take work: Work, leaf: Leaf, season: Season, seed: Int) -> Nest {
  claim result.moves == old work.moves and result.leaf == leaf

  var ordeal = Ordeal { seam: work.seam, leaf }, rng = random.new(seed)
  ordeal.endure(:inspection, _ => inspection_tug)
  cradle = copy ordeal.seam
  eggs = safety.clutch_size(cradle, leaf)
  outcome: Outcome = if eggs == 0 {
    :abandoned
  } else if not ordeal.outlasts_wind(season, eggs, edit rng) {
    :blown_open
  } else if not ordeal.outlasts_chicks(eggs) {
    :outgrown
  } else {
    :fledged
  }

  Nest {
    leaf,
    moves: work.moves,
    trials: ordeal.trials,
    cradle,
    remains: ordeal.seam,
    eggs,
    outcome,
  }
}

pub fn Nest.fledglings(self) -> Int {
  if @outcome == :fledged { @eggs } else { 0 }
}

pub fn Nest.capacity(self) -> Int { strength.capacity(@cradle, @leaf) }

type Ordeal { seam: Seam, leaf: Leaf, trials: List<Trial> = [] }

// Pulls on each stitch in turn. `load` is given how many stitches there are to share the strain.
fn Ordeal.endure(edit self, strain: Strain, load: fn(Int) -> Int) {
  var damage = List<Damage>()
  sharers = @seam.holding()
  for at in 0..@seam.stitches.size {
    stitch = @seam.stitches[at]
    if stitch.state.is_holding and load(sharers) > strength.grip(@seam, @leaf, stitch) {
      broken = strength.weak_point(@seam, @leaf, at)
      @seam.suffer(broken)
      damage.push(broken)
    }
  }

  @trials.push(Trial { strain, damage })
}

// A gust catches about half of the stitches, some harder than others.
fn Ordeal.outlasts_wind(edit self, season: Season, eggs: Int, edit rng: Rng) -> Bool {
  for _ in 0..gust_count {
    @endure(:gust, _ => if rng.chance(0.5) { 1 + rng.below(season.wind) } else { 0 })
    if not is_safe(@seam, @leaf, eggs * egg_weight) { return false }
  }

  true
}

fn Ordeal.outlasts_chicks(edit self, chicks: Int) -> Bool {
  for weight in chick_weights {
    @endure(:chicks(weight), sharers => (bird_weight + chicks * weight).ceil_div(sharers))
    if not is_safe(@seam, @leaf, chicks * weight) { return false }
  }

  true
}
