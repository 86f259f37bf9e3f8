// Nests that are sewn by hand, so that tests can work out what should become of them.
import ./beak { ideal_spot }
import ./calendar { Season }
import ./family { Bird }
import ./materials { Fiber, Leaf, Strand }
import ./nest { Nest }
import ./seam { Pass, Side, Spot }
import ./sewing { Work }

pub const all_rows = [0, 1, 2, 3, 4, 5]

// Perfect stitches, straight across each of these rows.
pub fn rungs(rows: [Int], fiber: Fiber) -> Work {
  depths = rows.map(row => ideal_spot(:left, row).depth)
  stitches_at(depths.map(depth => (depth, depth)), fiber)
}

// Snug stitches, each from a hole at the first depth to a hole at the second.
pub fn stitches_at(depths: [(u8, u8)], fiber: Fiber) -> Work {
  var work = Work()
  for at, (left, right) in depths {
    work.make(:pierce(Spot { ..ideal_spot(:left, 0), depth: left }))
    work.make(:pierce(Spot { ..ideal_spot(:right, 0), depth: right }))
    work.make(:thread(Pass {
      strand: Strand { fiber, length: 36 },
      left: 2 * at,
      right: 2 * at + 1,
    }))

    work.make(:tug(at, :just_right))
  }

  work
}

// Turmeric in spring, with four snug stitches of grass, which hold 20 g. Each of one or two more
// fibers adds a slack stitch, at 21 mm and then at 63.
pub fn frail_nest(slack: [Fiber]) -> Nest {
  var work = rungs([0, 2, 3, 5], :grass)
  for at, fiber in slack {
    left = work.seam.holes.size
    for side in Side.all { work.make(:pierce(ideal_spot(side, [1, 4][at]))) }
    work.make(:thread(Pass { strand: Strand { fiber, length: 36 }, left, right: left + 1 }))
  }

  Nest(work, :turmeric, :spring, 1)
}

pub fn nest_of(rows: [Int], fiber: Fiber, leaf: Leaf = :teak, season: Season = :spring) -> Nest {
  Nest(rungs(rows, fiber), leaf, season, 1)
}

// Four chicks fledge from this nest of teak, which holds exactly this much, from 100 g up. Seven
// stitches of silk close its seam, and the rest is made up of silk, cotton and grass.
pub fn nest_holding(grams: Int) -> Nest {
  var work = rungs(all_rows + [2], :silk), short = grams - 84
  while short > 0 {
    fiber: Fiber = if short >= 40 or short % 12 == 0 {
      :silk
    } else if short % 4 == 0 and short >= 8 {
      :cotton
    } else {
      :grass
    }

    stitch = work.seam.stitches.size
    work.make(:thread(Pass { strand: Strand { fiber, length: 36 }, left: 0, right: 1 }))
    work.make(:tug(stitch, :just_right))
    short -= fiber.strength
  }

  nest = Nest(work, :teak, :spring, 1)
  if nest.capacity() != grams or nest.fledglings() != 4 { panic("no sample holds {grams} g") }
  nest
}

// After four pecks, the mother sews this fiber at the tip, and her daughter sews grass at the rim.
pub fn visited_nest(mother: Bird, fiber: Fiber = :cotton) -> Nest {
  var work = Work()
  for row in [5, 0] {
    for side in Side.all { work.make(:pierce(ideal_spot(side, row))) }
  }

  work.demonstrate(mother, Pass { strand: Strand { fiber, length: 36 }, left: 0, right: 1 })
  work.make(:thread(Pass { strand: Strand { fiber: :grass, length: 40 }, left: 2, right: 3 }))
  work.make(:tug(1, :just_right))
  Nest(work, :teak, :spring, 1)
}
