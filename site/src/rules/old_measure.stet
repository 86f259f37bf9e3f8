// How an earlier version judged a cradle. It measured in whole millimeters, and so passed a gap of
// up to 33.5. Some nests in players' samplers were judged by it, so it's all that a saved nest can
// be held to. No bird goes by it now.
import ./materials { Leaf }
import ./safety { bird_weight, dangerous_gap, has_gap, is_safe, is_stretch_closed }
import ./seam { Seam, seam_length }
import ./strength

// `top` is in whole millimeters.
fn is_closed_by_old_measure(seam: Seam, top: Int) -> Bool {
  seam.stitches.any(
    stitch => stitch.state.is_holding and top <= seam.crossing_in_mm(stitch) <= top + dangerous_gap
  )
}

pub fn passes_old_measure(seam: Seam, leaf: Leaf, brood_weight: Int) -> Bool {
  is_closed = every top in 0..=seam_length - dangerous_gap { is_closed_by_old_measure(seam, top) }
  is_closed and strength.capacity(seam, leaf) >= bird_weight + brood_weight
}

// So a new nest can be saved, and an old one that was lost or abandoned still counts as unsafe.
pub proof fn a_safe_cradle_passes(seam: Seam, leaf: Leaf, brood_weight: Int) {
  claim if is_safe(seam, leaf, brood_weight) { passes_old_measure(seam, leaf, brood_weight) }

  if not has_gap(seam) {
    prove every top in 0..=seam_length - dangerous_gap { is_closed_by_old_measure(seam, top) } by {
      prove is_stretch_closed(seam, max(2 * top - 1, 0))
    }
  }
}
