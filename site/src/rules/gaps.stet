// Where a seam is too open to be safe, so that the page can show it.
import ./safety { dangerous_gap }
import ./seam { Seam, Stitch, seam_length }

// A stitch crosses halfway between its holes, so all depths here are in half millimeters.
const bottom_of_seam = 2 * seam_length

pub data Gap { key top: Int, bottom: Int }

// Its length, such as "42 mm" or "32.5 mm".
pub fn Gap.label(self) -> Text {
  halves = @bottom - @top
  "{halves / 2}{if halves % 2 == 1 { ".5" } else { "" }} mm"
}

fn is_held_at(seam: Seam, depth: Int) -> Bool {
  seam.stitches.any(stitch => stitch.state.is_holding and depth_of(seam, stitch) == depth)
}

fn depth_of(seam: Seam, stitch: Stitch) -> Int {
  Int(seam.holes[stitch.pass.left].spot.depth) + seam.holes[stitch.pass.right].spot.depth
}

// Each stretch of more than 32 mm with no stitch that holds, from the rim down.
pub fn gaps_in(seam: Seam) -> List<Gap> {
  var gaps = List<Gap>(), top = 0
  for depth in 1..=bottom_of_seam {
    if depth == bottom_of_seam or is_held_at(seam, depth) {
      if depth - top > 2 * dangerous_gap { gaps.push(Gap { top, bottom: depth }) }
      top = depth
    }
  }

  gaps
}
