// Why mending never leaves her with more stitches than she planned. A rung that holds keeps the
// holes that are nearest to its row, so she doesn't sew that row again. None of this runs in the
// page.
import ./beak { row_count }
import ./seam { Hole, Pass, Seam, Side, Stitch }

// The rows are 14 mm apart, and the first is 7 mm below the rim.
spec fn distance(hole: Hole, row: Int) -> Int { (14 * row + 7 - hole.spot.depth).abs() }

// Of the sound holes on this side, it's the nearest to the row, or the first of those that are.
pub spec fn is_nearest(holes: [Hole], side: Side, row: Int, at: Size) -> Bool {
  0 <= row < row_count
    and at < holes.size
    and holes[at].spot.side == side
    and not holes[at].is_torn
    and every other, hole in holes {
      if hole.spot.side == side and not hole.is_torn {
        distance(holes[at], row) < distance(hole, row)
          or (distance(holes[at], row) == distance(hole, row) and at <= other)
      }
    }
}

pub spec fn is_rung(holes: [Hole], pass: Pass, row: Int) -> Bool {
  is_nearest(holes, :left, row, pass.left) and is_nearest(holes, :right, row, pass.right)
}

spec fn are_twins(first: Stitch, second: Stitch) -> Bool {
  first.state.is_holding
    and second.state.is_holding
    and first.pass.left == second.pass.left
    and first.pass.right == second.pass.right
}

spec fn has_no_twins(stitches: [Stitch]) -> Bool {
  every later in 0..stitches.size {
    every earlier in 0..later { not are_twins(stitches[earlier], stitches[later]) }
  }
}

// Each stitch that holds is some row's rung, and no two join the same holes.
pub spec fn has_only_rungs(seam: Seam) -> Bool {
  has_no_twins(seam.stitches) and every stitch in seam.stitches {
    if stitch.state.is_holding {
      any row in 0..row_count { is_rung(seam.holes, stitch.pass, row) }
    }
  }
}

// It has the same holes and stitches, though more may have torn or broken.
pub spec fn is_worn_from(before: Seam, after: Seam) -> Bool {
  after.holes.size == before.holes.size
    and after.stitches.size == before.stitches.size
    and every at, hole in before.holes {
      after.holes[at].spot == hole.spot and (after.holes[at].is_torn or not hole.is_torn)
    }
    and every at, stitch in before.stitches {
      after.stitches[at].pass == stitch.pass
        and (stitch.state.is_holding or not after.stitches[at].state.is_holding)
    }
}

pub proof fn wear_adds_no_stitch(before: Seam, after: Seam) {
  require is_worn_from(before, after)
  claim after.holding() <= before.holding()
}

pub proof fn wear_keeps_rungs(before: Seam, after: Seam) {
  require is_worn_from(before, after) and has_only_rungs(before)
  claim has_only_rungs(after)

  prove every at, stitch in after.stitches {
    every row in 0..row_count {
      if stitch.state.is_holding and is_rung(before.holes, before.stitches[at].pass, row) {
        is_rung(after.holes, stitch.pass, row)
      }
    }
  }
}

spec fn rungs_in_row(holes: [Hole], stitches: [Stitch], row: Int) -> Int {
  stitches.count(stitch => stitch.state.is_holding and is_rung(holes, stitch.pass, row))
}

proof fn a_row_has_one_rung(holes: [Hole], stitches: [Stitch], row: Int) {
  require has_no_twins(stitches)
  claim rungs_in_row(holes, stitches, row) <= 1

  if not stitches.is_empty() {
    a_row_has_one_rung(holes, stitches[..stitches.size - 1], row)
  }
}

proof fn each_rung_has_a_row(holes: [Hole], stitches: [Stitch]) {
  require every stitch in stitches {
    if stitch.state.is_holding {
      any row in 0..row_count { is_rung(holes, stitch.pass, row) }
    }
  }

  claim stitches.count(stitch => stitch.state.is_holding)
    <= [0, 1, 2, 3, 4, 5].sum(row => rungs_in_row(holes, stitches, row))

  if not stitches.is_empty() { each_rung_has_a_row(holes, stitches[..stitches.size - 1]) }
}

pub proof fn rungs_are_no_more_than_rows(seam: Seam) {
  require has_only_rungs(seam)
  claim seam.holding() <= row_count

  each_rung_has_a_row(seam.holes, seam.stitches)
  prove every row in 0..row_count { rungs_in_row(seam.holes, seam.stitches, row) <= 1 } by {
    a_row_has_one_rung(seam.holes, seam.stitches, row)
  }
}
