// Where a seam is too open to be safe, so that the page can show it.
import ./safety { dangerous_gap, has_gap }
import ./seam { Seam, seam_length }

// All depths here are in half millimeters, as a stitch's crossing is.
const bottom_of_seam = 2 * seam_length

pub data Gap { key top: Int, bottom: Int }

// Its length, such as "42 mm" or "32.5 mm".
pub fn Gap.label(self) -> Text {
  halves = @bottom - @top
  "{halves / 2}{if halves % 2 == 1 { ".5" } else { "" }} mm"
}

fn is_held_at(seam: Seam, depth: Int) -> Bool {
  seam.stitches.any(stitch => stitch.state.is_holding and seam.crossing_in_half_mm(stitch) == depth)
}

// No stitch that holds crosses inside it, and it runs as far as it can, both up and down.
spec fn is_gap(seam: Seam, top: Int, bottom: Int) -> Bool {
  0 <= top
    and top + 64 < bottom <= 168
    and (top == 0 or is_held_at(seam, top))
    and (bottom == 168 or is_held_at(seam, bottom))
    and every depth in top + 1..bottom { not is_held_at(seam, depth) }
}

spec fn is_held_past(seam: Seam, top: Int) -> Bool {
  seam.stitches.any(
    stitch => stitch.state.is_holding and top < seam.crossing_in_half_mm(stitch) <= top + 64
  )
}

proof fn a_gap_is_dangerous(seam: Seam, top: Int, bottom: Int) {
  require is_gap(seam, top, bottom)
  claim has_gap(seam)

  prove every stitch in seam.stitches {
    not stitch.state.is_holding or is_held_at(seam, seam.crossing_in_half_mm(stitch))
  }

  prove not is_held_past(seam, top)
}

// Each stretch of more than 32 mm with no stitch that holds, from the rim down.
pub fn gaps_in(seam: Seam) -> List<Gap> {
  claim every gap in result { is_gap(seam, gap.top, gap.bottom) }
  claim every gap: Gap {
    if is_gap(seam, gap.top, gap.bottom) { result.has(gap) }
  }

  // There's a mark just when she would judge the seam to have a gap.
  claim result.is_empty() == not has_gap(seam)

  var gaps = List<Gap>(), top = 0
  for depth in 1..=bottom_of_seam {
    invariant 0 <= top < depth and (depth <= 168 or top == 168)
    invariant top == 0 or top == 168 or is_held_at(seam, top)
    invariant every between in top + 1..depth { not is_held_at(seam, between) }
    invariant every gap in gaps { is_gap(seam, gap.top, gap.bottom) }
    invariant every gap: Gap {
      if is_gap(seam, gap.top, gap.bottom) and gap.bottom < depth { gaps.has(gap) }
    }

    invariant not gaps.is_empty() or every start in 0..min(top, 104) { is_held_past(seam, start) }

    if depth == bottom_of_seam or is_held_at(seam, depth) {
      if depth - top > 2 * dangerous_gap { gaps.push(Gap { top, bottom: depth }) }
      top = depth
    }
  }

  prove every gap in gaps { has_gap(seam) } by { a_gap_is_dangerous(seam, gap.top, gap.bottom) }
  gaps
}
