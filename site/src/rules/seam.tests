// Holes 0 and 1 are 32 mm apart, and holes 0 and 2 are 40 mm apart.
fn pierced() -> Seam {
  var seam = Seam()
  seam.pierce(Spot { side: :left, inset: 6, depth: 10 })
  seam.pierce(Spot { side: :right, inset: 10, depth: 10 })
  seam.pierce(Spot { side: :right, inset: 10, depth: 34 })
  seam.pierce(Spot { side: :left, inset: 6, depth: 34 })
  seam
}

fn grass(length: u8, left: Size, right: Size) -> Pass {
  Pass { strand: Strand { fiber: :grass, length }, left, right }
}

test "a strand that just reaches makes a stitch, and a shorter one hangs loose" {
  var seam = pierced()
  seam.thread(grass(39, 0, 2))
  expect seam.stitches.is_empty() and seam.loose_ends == [grass(39, 0, 2)]
  seam.thread(grass(40, 0, 2))
  expect seam.stitches == [Stitch { pass: grass(40, 0, 2), state: :slack }]
  expect seam.span(grass(40, 0, 2)) == 40
}

test "a stitch needs a real hole in each edge" {
  (left, right) = each((0, 0), (0, 3), (1, 2), (0, 4), (9, 1))
  expect not pierced().can_join(grass(200, left, right))
}

test "a torn hole takes all of its stitches with it, and can't be used again" {
  var seam = pierced()
  for pass in [grass(50, 0, 1), grass(50, 0, 2), grass(50, 3, 2)] { seam.thread(pass) }
  seam.suffer(:tear(0))
  expect seam.stitches.map(stitch => stitch.state) == [:torn, :torn, :slack]
  expect seam.holding() == 1 and not seam.can_join(grass(50, 0, 1))
}

test "tightening doesn't bring back a stitch that has snapped" {
  var seam = pierced()
  for pass in [grass(50, 0, 1), grass(50, 3, 2)] { seam.thread(pass) }
  seam.suffer(:snap(0))
  for stitch in 0..2 { seam.tighten(stitch) }
  expect seam.stitches.map(stitch => stitch.state) == [:snapped, :snug]
}
