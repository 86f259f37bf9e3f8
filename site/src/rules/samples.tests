// Nests that are sewn by hand, so that tests can work out what should become of them.
import ./beak { ideal_spot }
import ./calendar { Season }
import ./materials { Fiber, Leaf, Strand }
import ./nest { Nest }
import ./seam { Pass }
import ./sewing { Work }

pub const all_rows = [0, 1, 2, 3, 4, 5]

// Perfect stitches, straight across each of these rows.
pub fn rungs(rows: [Int], fiber: Fiber) -> Work {
  var work = Work()
  for at, row in rows {
    work.make(:pierce(ideal_spot(:left, row)))
    work.make(:pierce(ideal_spot(:right, row)))
    work.make(:thread(Pass {
      strand: Strand { fiber, length: 36 },
      left: 2 * at,
      right: 2 * at + 1,
    }))

    work.make(:tug(at, :just_right))
  }

  work
}

pub fn nest_of(rows: [Int], fiber: Fiber, leaf: Leaf = :teak, season: Season = :spring) -> Nest {
  Nest(rungs(rows, fiber), leaf, season, 1)
}
