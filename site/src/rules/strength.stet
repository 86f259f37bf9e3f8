// How much a seam can carry, in grams, and where it would give way.
import ./materials { Leaf }
import ./seam { Damage, Hole, Seam, Stitch }

// A hole that's nearer to the edge than this tears more easily.
pub const safe_inset: u8 = 8

fn bite(hole: Hole, leaf: Leaf) -> Int {
  (leaf.toughness * min(hole.spot.inset, safe_inset)).ceil_div(safe_inset)
}

// A stitch is as strong as the weakest of its fiber and its two holes, and half that if it's slack.
pub fn grip(seam: Seam, leaf: Leaf, stitch: Stitch) -> Int {
  (left, right) = (seam.holes[stitch.pass.left], seam.holes[stitch.pass.right])
  weakest = min(stitch.pass.strand.fiber.strength, min(bite(left, leaf), bite(right, leaf)))
  match stitch.state {
    :snug => weakest
    :slack => weakest / 2
    :snapped | :torn => 0
  }
}

pub fn capacity(seam: Seam, leaf: Leaf) -> Int {
  seam.stitches.sum(stitch => grip(seam, leaf, stitch))
}

// Safety is judged by `grip`, so this says what it has to be without using it or `bite`.
pub proof fn no_stitch_is_overrated(seam: Seam, leaf: Leaf, at: Size) {
  require at < seam.stitches.size

  spec stitch = seam.stitches[at]
  spec rated = grip(seam, leaf, stitch)
  spec counted = if stitch.state == :slack { 2 * rated } else { rated }
  spec inset =
    min(seam.holes[stitch.pass.left].spot.inset, seam.holes[stitch.pass.right].spot.inset)
  claim if stitch.state is :snapped | :torn { rated == 0 }
  claim 0 <= counted <= min(stitch.pass.strand.fiber.strength, leaf.toughness)

  // A hole that's near the edge holds only its share, to the next gram.
  claim (counted - 1) * safe_inset < leaf.toughness * inset

  // Nor is a sound stitch underrated.
  claim if stitch.state == :snug and inset >= safe_inset {
    rated == min(stitch.pass.strand.fiber.strength, leaf.toughness)
  }
}

// A seam isn't trusted with more than the fibers that are still holding could bear.
pub proof fn no_seam_is_overrated(seam: Seam, leaf: Leaf) {
  claim capacity(seam, leaf) <= seam.stitches.sum(stitch => if stitch.state is :slack | :snug {
    stitch.pass.strand.fiber.strength
  } else {
    0
  })
}

// What breaks when a stitch is pulled too hard.
pub fn weak_point(seam: Seam, leaf: Leaf, stitch: Size) -> Damage {
  pass = seam.stitches[stitch].pass
  (left, right) = (bite(seam.holes[pass.left], leaf), bite(seam.holes[pass.right], leaf))
  if pass.strand.fiber.strength <= min(left, right) { return :snap(stitch) }
  :tear(if left < right { pass.left } else { pass.right })
}
