// What makes a cradle safe.
import ./materials { Leaf }
import ./seam { Seam, seam_length }
import ./strength

// These are in grams.
pub const bird_weight = 9
pub const egg_weight = 2
pub const least_capacity = bird_weight + 2 * egg_weight

// An egg can slip out wherever more than this many millimeters of the seam have no stitch.
pub const dangerous_gap = 32

// Whether a stitch that holds crosses in the `dangerous_gap` below `top`, which is in half
// millimeters.
pub fn is_stretch_closed(seam: Seam, top: Int) -> Bool {
  seam.stitches.any(stitch => {
    depth = seam.crossing_in_half_mm(stitch)
    stitch.state.is_holding and top < depth <= top + 2 * dangerous_gap
  })
}

pub fn has_gap(seam: Seam) -> Bool {
  any top in 0..2 * (seam_length - dangerous_gap) { not is_stretch_closed(seam, top) }
}

// Whether the cradle can carry the bird and a brood that weighs this much, with no way to fall out.
pub fn is_safe(seam: Seam, leaf: Leaf, brood_weight: Int) -> Bool {
  not has_gap(seam) and strength.capacity(seam, leaf) >= bird_weight + brood_weight
}

// She lays nothing in an unsafe cradle, and more eggs in a stronger one.
pub fn clutch_size(seam: Seam, leaf: Leaf) -> Int {
  claim (result == 0) == not is_safe(seam, leaf, 2 * egg_weight)
  claim result == 0 or (2 <= result <= 4 and is_safe(seam, leaf, result * egg_weight))
  claim result == 0 or (result >= 3) == (strength.capacity(seam, leaf) >= 45)
  claim result == 0 or (result == 4) == (strength.capacity(seam, leaf) >= 100)

  if not is_safe(seam, leaf, 2 * egg_weight) { return 0 }
  eggs_for(strength.capacity(seam, leaf))
}

pub fn eggs_for(capacity: Int) -> Int {
  if capacity >= 100 { 4 } else if capacity >= 45 { 3 } else { 2 }
}

// The rest is the rule in the README's own numbers, so that a slip in `is_safe` or `has_gap` can't
// hide. A stretch of the seam can begin anywhere, so these depths are in microns.
pub const last_stretch = 84_000 - 32_000

// A stitch that holds crosses somewhere in the 32 mm below `top`.
pub spec fn is_stitched_below(seam: Seam, top: Int) -> Bool {
  any stitch in seam.stitches {
    both_depths =
      Int(seam.holes[stitch.pass.left].spot.depth) + seam.holes[stitch.pass.right].spot.depth
    stitch.state is :slack | :snug and top <= both_depths * 500 <= top + 32_000
  }
}

pub proof fn a_safe_cradle_has_no_opening(seam: Seam, leaf: Leaf, brood_weight: Int, top: Int) {
  require is_safe(seam, leaf, brood_weight) and 0 <= top <= last_stretch
  claim is_stitched_below(seam, top)

  prove is_stretch_closed(seam, max(top - 1, 0) / 500)
}

pub proof fn a_sound_cradle_is_safe(seam: Seam, leaf: Leaf) {
  require every top in 0..=last_stretch { is_stitched_below(seam, top) }
  require strength.capacity(seam, leaf) >= 13
  claim clutch_size(seam, leaf) >= 2

  prove every top in 0..2 * (84 - 32) { is_stretch_closed(seam, top) } by {
    prove is_stitched_below(seam, top * 500 + 250)
  }
}
