// How much a seam can carry, in grams, and where it would give way.
import ./materials { Leaf }
import ./seam { Damage, Hole, Seam, Stitch }

// A hole that's nearer to the edge than this tears more easily.
pub const safe_inset: u8 = 8

fn bite(hole: Hole, leaf: Leaf) -> Int {
  (leaf.toughness * min(hole.spot.inset, safe_inset)).ceil_div(safe_inset)
}

// A stitch is as strong as the weakest of its fiber and its two holes, and half that if it's slack.
pub fn grip(seam: Seam, leaf: Leaf, stitch: Stitch) -> Int {
  (left, right) = (seam.holes[stitch.pass.left], seam.holes[stitch.pass.right])
  weakest = min(stitch.pass.strand.fiber.strength, min(bite(left, leaf), bite(right, leaf)))
  match stitch.state {
    :snug => weakest
    :slack => weakest / 2
    :snapped | :torn => 0
  }
}

pub fn capacity(seam: Seam, leaf: Leaf) -> Int {
  seam.stitches.sum(stitch => grip(seam, leaf, stitch))
}

// What breaks when a stitch is pulled too hard.
pub fn weak_point(seam: Seam, leaf: Leaf, stitch: Size) -> Damage {
  pass = seam.stitches[stitch].pass
  (left, right) = (bite(seam.holes[pass.left], leaf), bite(seam.holes[pass.right], leaf))
  if pass.strand.fiber.strength <= min(left, right) { return :snap(stitch) }
  :tear(if left < right { pass.left } else { pass.right })
}
