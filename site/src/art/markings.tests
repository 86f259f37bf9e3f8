import ../fixtures/nests { stitches_at }

test "each number is tied to its own stitch, whatever order she made them in" {
  seam = stitches_at([(63, 63), (7, 7), (35, 35)], :grass).seam
  tags = tags_of(seam, Pouch(seam))
  expect tags.map(tag => (tag.number, tag.target.y.round())) == [(1, 63.0), (2, 7.0), (3, 35.0)]
}

test "the two stitches of a cross are pointed to in different places" {
  seam = stitches_at([(7, 21), (21, 7)], :grass).seam
  tags = tags_of(seam, Pouch(seam))
  expect (tags[0].target.x - tags[1].target.x).abs() > 8.0
    or (tags[0].target.y - tags[1].target.y).abs() > 6.0
}

type Depth = u8 where it <= 84

// She makes at most 22 stitches, which is 16 and six more to mend them.
test "no number covers another or leaves the picture, even with every stitch in one place" (
  depths: [Depth; 22],
) {
  crowded = each(depths.map(depth => u8(depth)), List.filled(22, u8(0)), List.filled(22, u8(84)))
  seam = stitches_at(crowded.map(depth => (depth, depth)), :grass).seam
  centers = tags_of(seam, Pouch(seam)).map(tag => tag.center)
  expect centers.size == 22
  for at, center in centers {
    expect -70.0 < center.y < 115.0
    for other in centers[..at] {
      expect other.x != center.x or (other.y - center.y).abs() > 2.0 * tag_radius
    }
  }
}
