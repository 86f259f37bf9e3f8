import ../fixtures/nests
import ./materials { Fiber, Strand }
import ./seam { Pass, Spot }

// The right hole is half as far in as it should be.
fn one_stitch(fiber: Fiber) -> Seam {
  var seam = Seam()
  seam.pierce(Spot { side: :left, inset: 12, depth: 7 })
  seam.pierce(Spot { side: :right, inset: 4, depth: 7 })
  seam.thread(Pass { strand: Strand { fiber, length: 40 }, left: 0, right: 1 })
  seam
}

test "a stitch is as strong as its weakest part, and half that while it's slack" {
  (fiber, slack, snug) = each((Fiber.silk, 3, 6), (Fiber.grass, 2, 5))
  var seam = one_stitch(fiber)
  expect capacity(seam, :teak) == slack
  seam.tighten(0)
  expect capacity(seam, :teak) == snug
  seam.suffer(:snap(0))
  expect capacity(seam, :teak) == 0
}

test "a weak fiber snaps, and a strong one tears the weaker hole" {
  expect weak_point(one_stitch(:grass), :teak, 0) == :snap(0)
  expect weak_point(one_stitch(:silk), :teak, 0) == :tear(1)
}

test "a fiber that's just as strong as the leaf snaps, and spares the hole" {
  expect weak_point(nests.rungs([0], :silk).seam, :teak, 0) == :snap(0)
}
