import ../fixtures/nests { visited_nest }
import ./seam { Pass, Spot }
import ./sewing { Work }

fn with_tries(fibers: [(Fiber, Int, Int)]) -> Record {
  var record = Record()
  for (fiber, held, tried) in fibers {
    for i in 0..tried { record.note(:fiber(fiber), i < held) }
  }

  record
}

fn choice(record: Record, fibers: [Fiber]) -> Fiber? {
  record.choose_strand(fibers.map(fiber => Strand { fiber, length: 40 }))?.fiber
}

test "a beginner takes the gaudiest thing that she sees" {
  expect choice(Record(), [:grass, :silk, :noodle, :cotton]) == Fiber.noodle
  expect choice(Record(), []) is none
}

test "she goes by the share that held, and not by the count or the real strength" {
  record = with_tries([(:silk, 5, 10), (:grass, 2, 3), (:noodle, 0, 2)])
  expect record.trust(:fiber(:grass)) == 66
  expect choice(record, [:noodle, :silk, :grass]) == Fiber.grass
  expect choice(record, [:noodle, :silk]) == Fiber.silk
  expect choice(record, [:grass, :cotton]) == Fiber.cotton
}

test "snapped stitches and loose ends count against their fiber and the leaf" {
  var work = Work(), record = Record()
  work.make(:pierce(Spot { side: :left, inset: 8, depth: 7 }))
  work.make(:pierce(Spot { side: :right, inset: 8, depth: 7 }))
  strands: List<(Fiber, u8)> = [(:grass, 40), (:grass, 40), (:silk, 20)]
  for (fiber, length) in strands {
    work.make(:thread(Pass { strand: Strand { fiber, length }, left: 0, right: 1 }))
  }

  work.make(:tug(0, :too_hard(:snap(0))))
  record.remember(Nest(work, :almond, :spring, 1))
  expect record.tally(:fiber(:grass)) == Tally { held: 1, tried: 2 }
  expect record.tally(:fiber(:silk)) == Tally { held: 0, tried: 1 }
  expect record.tally(:leaf(:almond)) == Tally { held: 1, tried: 3 }
  expect record.choose_leaf([:almond, :turmeric]) == Leaf.turmeric
}

test "her mother's stitch counts for neither its fiber nor the leaf, whether or not it held" {
  var record = Record()
  record.remember(visited_nest(:darzi, each(Fiber.silk, Fiber.noodle)))
  expect record.tally(:fiber(:silk)) == Tally {} and record.tally(:fiber(:noodle)) == Tally {}
  expect record.tally(:fiber(:grass)) == Tally { held: 1, tried: 1 }
  expect record.tally(:leaf(:teak)) == Tally { held: 1, tried: 1 }
}
