import ../fixtures/nests { stitches_at }
import ./seam { Damage }

fn seam_at(depths: [u8]) -> Seam {
  stitches_at(depths.map(depth => (depth, depth)), :grass).seam
}

fn labels(seam: Seam) -> List<Text> { gaps_in(seam).map(gap => gap.label()) }

test "a stretch between two stitches is a gap once it's over 32 mm" {
  expect gaps_in(seam_at([63, 7, 21])) == [Gap { top: 42, bottom: 126 }]
  expect labels(seam_at([7, 21, 63])) == ["42 mm"] and labels(seam_at([7, 21, 53])).is_empty()
  expect labels(stitches_at([(7, 7), (21, 21), (53, 54)], :grass).seam) == ["32.5 mm"]
}

test "the rim and the tip bound a gap too" {
  expect labels(seam_at([])) == ["84 mm"] and labels(seam_at([35])) == ["35 mm", "49 mm"]
  expect labels(seam_at([32, 52])).is_empty() and labels(seam_at([0, 84])) == ["84 mm"]
}

test "a stitch that has broken closes nothing" {
  var seam = seam_at([21, 42, 63])
  expect labels(seam).is_empty()
  seam.suffer(each(Damage.snap(1), :tear(2)))
  expect labels(seam) == ["42 mm"]
}
