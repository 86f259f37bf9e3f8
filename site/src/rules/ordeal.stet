// Puts a finished cradle through her inspection, the wind and her growing chicks.
import random { Rng }
import ./calendar { Season }
import ./materials { Leaf }
import ./safety { bird_weight, egg_weight, is_safe }
import ./seam { Damage, Seam }
import ./sketch { sketch_of }
import ./strength
import ./trials { Strain, Trial, course, follows_the_course }

// These are in grams.
const inspection_tug = 2
pub const chick_weights: List<Int> = [3, 5, 7]

// She and the smallest brood weigh this much once it's grown, which is more than she needs to lay.
pub const least_capacity_to_fledge = bird_weight + 2 * chick_weights[chick_weights.size - 1]

const gust_count = 3

// A seam, as it is after the trials that it has had so far.
pub type Ordeal {
  pub readonly start: ProofOnly<Seam>,
  pub readonly seam: Seam,
  pub readonly leaf: Leaf,
  pub readonly trials: List<Trial> = [],
}
  claim sketch_of(@seam) == sketch_of(@start).after_trials(@trials)
  claim every trial in @trials {
    every damage in trial.damage { sketch_of(@start).can_suffer(damage) }
  }
  claim every method {
    @start == old @start and @leaf == old @leaf and (old @trials).is_prefix_of(@trials)
  }

pub fn Ordeal.new(take seam: Seam, leaf: Leaf) -> Ordeal {
  Ordeal { start: proof_only(seam), seam, leaf }
}

// Pulls on each stitch in turn. `load` is given how many stitches there are to share the strain.
fn Ordeal.endure(edit self, strain: Strain, load: fn(Int) -> Int) {
  claim @trials.size == old @trials.size + 1 and @trials[@trials.size - 1].strain == strain
  claim @seam.holding() <= old @seam.holding()

  var damage = List<Damage>()
  sharers = @seam.holding()
  for at in 0..@seam.stitches.size {
    stitch = @seam.stitches[at]
    if stitch.state.is_holding and load(sharers) > strength.grip(@seam, @leaf, stitch) {
      broken = strength.weak_point(@seam, @leaf, at)
      @seam.suffer(broken)
      damage.push(broken)
    }
  }

  @trials.push(Trial { strain, damage })
}

pub fn Ordeal.inspect(edit self) { @endure(:inspection, _ => inspection_tug) }

// A gust catches about half of the stitches, some harder than others.
pub fn Ordeal.outlasts_wind(edit self, season: Season, eggs: Int, edit rng: Rng) -> Bool {
  proved require @trials.size == 1 and follows_the_course(@trials)
  claim follows_the_course(@trials) and 2 <= @trials.size <= 4
  claim result == is_safe(@seam, @leaf, eggs * egg_weight) and (@trials.size == 4 or not result)

  for _ in 0..gust_count {
    @endure(:gust, _ => if rng.chance(0.5) { 1 + rng.below(season.wind) } else { 0 })
    if not is_safe(@seam, @leaf, eggs * egg_weight) { return false }
  }

  true
}

pub fn Ordeal.outlasts_chicks(edit self, chicks: Int) -> Bool {
  proved require @trials.size == 4 and follows_the_course(@trials)
  claim follows_the_course(@trials) and (@trials.size == course.size or not result)
  claim @trials[@trials.size - 1].strain is :chicks(weight)
    and result == is_safe(@seam, @leaf, chicks * weight)

  for weight in chick_weights {
    @endure(:chicks(weight), sharers => (bird_weight + chicks * weight).ceil_div(sharers))
    if not is_safe(@seam, @leaf, chicks * weight) { return false }
  }

  true
}
