import ../fixtures/nests { rungs }

test "an open leaf is drawn to scale" {
  expect Pouch(Seam()).place(Spot { side: :left, inset: 5, depth: 30 }) == Point(-13.0, 30.0)
}

test "a stitch is drawn from hole to hole, and closes only the seam near it" {
  seam = rungs([0], :cotton).seam
  pouch = Pouch(seam)
  expect pouch.stitch_path(seam, seam.stitches[0]) == "M-8.8,7.0 Q0.0,6.0 8.8,7.0"
  expect pouch.edge(77.0).svg() == "8.0,77.0"
}

test "her wildest peck is still drawn on the leaf" {
  pouch = Pouch(rungs([0, 1, 2, 3], :cotton).seam)
  hole = pouch.place(Spot { side: :right, inset: 15, depth: 83 })
  expect hole.x < pouch.fold(hole.y).x
}

test "a stitch that's torn out hangs from the hole that's still whole" {
  (torn, start) = each((Size(0), "M16.0,7.0 "), (Size(1), "M-16.0,7.0 "))
  var seam = rungs([0], :cotton).seam
  seam.suffer(:tear(torn))
  expect Pouch(seam).stitch_path(seam, seam.stitches[0]).starts_with(start)
}
