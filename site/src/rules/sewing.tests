import random
import ../fixtures/games { master }
import ./seam { Spot }
import ./skills { Level, Skills, uses }

fn many(count: Size, fiber: Fiber, length: u8) -> List<Strand> {
  List.filled(count, Strand { fiber, length })
}

fn work_of(
  skills: Skills,
  strands: [Strand],
  seed: Int = 1,
  record: Record = Record(),
  mother: Mother? = none,
) -> Work {
  sew(Beak { skills, leaf: :almond, rng: random.new(seed) }, record, strands, mother)
}

test "a master sews six rungs and five crosses, and keeps short silk for the rungs" {
  work = work_of(master, many(12, :cotton, 35) + many(12, :silk, 32))
  fibers = work.seam.stitches.map(stitch => stitch.pass.strand.fiber)
  expect fibers == List.filled(6, Fiber.silk) + List.filled(10, Fiber.cotton)
  expect work.seam.stitches.all(stitch => stitch.state == :snug)
  expect work.seam.holes.size == 12 and work.seam.loose_ends.is_empty()
}

test "a bird who can't measure tries strands that are too short, and makes no stitch" {
  work = work_of(Skills(piercing: 100), many(9, :silk, 31))
  expect work.seam.stitches.is_empty() and work.seam.loose_ends.size == 6
  expect uses(work.moves, :tightening) == 0
}

test "with nothing to sew with, she only pierces" {
  expect work_of(master, []).moves.all(move => move is :pierce(_))
}

test "each strand is one that was left out, is used once, and is the best on her record" (
  levels: (Level, Level, Level),
  fibers: List<Fiber>,
  tries: List<(Fiber, Bool)>,
  seed: u16,
) {
  var record = Record(), left_out = fibers.map(fiber => Strand { fiber, length: fiber.shortest })
  for (fiber, has_held) in tries { record.note(:fiber(fiber), has_held) }
  skills = Skills(piercing: levels.0, threading: levels.1, tightening: levels.2)
  work = work_of(skills, left_out, seed: seed, record: record)
  var seam = Seam()
  for move in work.moves {
    if move is :thread(pass) | :miss_hole(pass) {
      _ = left_out.remove(left_out.find(pass.strand) else panic("that strand wasn't there"))
      for other in left_out {
        is_ruled_out = levels.1 >= 30 and not seam.can_join(Pass { ..pass, strand: other })
        expect is_ruled_out
          or record.trust(:fiber(other.fiber)) <= record.trust(:fiber(pass.strand.fiber))
      }
    }

    move.apply(edit seam)
  }

  expect seam == work.seam
}

test "she plans more stitches as her threading improves" {
  levels: List<Level> = [49, 50, 75]
  expect levels.map(level => stitches_planned(Skills(threading: level))) == [6, 11, 16]
}

// The work of fifty birds with these skills, none of whom runs short of long strands.
fn flock(piercing: Level = 100, threading: Level = 100, tightening: Level = 100) -> List<Work> {
  skills = Skills(piercing: piercing, threading: threading, tightening: tightening)
  List.filled_by(50, seed => work_of(skills, many(30, :silk, 90), seed: seed))
}

test "she pecks again after a miss from 25, and not before" {
  (piercing, has_knack) = each((Level(24), false), (Level(25), true))
  expect flock(piercing: piercing).any(work => uses(work.moves, :piercing) > 12) == has_knack
}

test "she tugs a slack stitch again from 25, and not before" {
  (tightening, has_knack) = each((Level(24), false), (Level(25), true))
  expect flock(tightening: tightening)
      .any(work => uses(work.moves, :tightening) > work.seam.stitches.size)
    == has_knack
}

test "she tries as many stitches as the page says, and only tries more once she can mend" {
  (threading, planned) = each((Level(49), 6), (Level(50), 11), (Level(74), 11), (Level(75), 16))
  (tightening, can_mend) = each((Level(54), false), (Level(55), true))
  most = flock(threading: threading, tightening: tightening)
      .map(work => uses(work.moves, :threading))
      .max()
    else 0
  expect if can_mend { most > planned } else { most == planned }
}

test "she never threads a hole that she has torn" {
  works = flock(threading: 29, tightening: 55) + flock(tightening: 0)
  expect works.any(work => work.seam.holes.any(hole => hole.is_torn))
  for work in works {
    var seam = Seam()
    for move in work.moves {
      if move is :thread(pass) | :miss_hole(pass) { expect seam.can_join(pass) }
      move.apply(edit seam)
    }
  }
}

// She trusts silk most, and then cotton, apart from litter that she never tried.
fn darzi_with(bundles: List<Fiber>) -> Mother {
  var record = Record()
  for has_held in [true, true, false] { record.note(:fiber(:silk), has_held) }
  for has_held in [true, false] { record.note(:fiber(:cotton), has_held) }
  Mother { bird: :darzi, record, bundles }
}

test "a mother takes the strand that she trusts most of those that will reach, and never litter" {
  strands = many(1, :noodle, 60) + many(3, :cotton, 36) + many(1, :cotton, 44) + many(4, :silk, 34)
  chosen = [u8(8), 12, 17].map(inset => {
    var seam = Seam()
    for side in Side.all { seam.pierce(Spot { side, inset, depth: 77 }) }
    darzi_with([:silk, :cotton]).choose_pass(seam, strands)?.strand
  })

  // Those holes are 32, 40 and 50 mm apart.
  expect chosen
    == [Strand { fiber: :silk, length: 34 }, Strand { fiber: :cotton, length: 44 }, none]
}

test "she stays away if an edge has no hole" {
  side = each(Side.all)
  var seam = Seam()
  for row in 0..row_count { seam.pierce(ideal_spot(side, row)) }
  expect darzi_with([:cotton]).choose_pass(seam, many(4, :cotton, 90)) is none
}

test "if she stays away, her daughter sews just as she would have" (
  levels: (Level, Level, Level),
  seed: u16,
) {
  skills = Skills(piercing: levels.0, threading: levels.1, tightening: levels.2)
  strands = many(3, :noodle, 60) + many(4, :cotton, 10)
  work = work_of(skills, strands, seed: seed, mother: darzi_with([:cotton]))
  expect work.visit is none and work == work_of(skills, strands, seed: seed)
}

// It takes this many games for the clumsiest bird to leave an edge with no hole.
test "she joins the holes that her daughter would have, after the same pecks" {
  (skills, seed) = (each(Skills(piercing: 0), Skills(40, 60, 60), master), each(0..400))
  strands = many(30, :cotton, 90)
  alone = work_of(skills, strands, seed: seed)
  work = work_of(skills, strands, seed: seed, mother: darzi_with([:cotton]))
  at = uses(alone.moves, :piercing)
  if alone.moves.get(at) is some(:thread(pass) | :miss_hole(pass)) {
    expect work.visit == Visit { mother: :darzi, at }
    expect work.moves[..at + 2] == alone.moves[..at] + [:thread(pass), :tug(0, :just_right)]
  } else {
    expect work == alone
  }
}

test "her stitch takes the place of one of her daughter's, and one of the tray's strands" {
  (strands, stitches) = each((4, 4), (20, 16))
  work = work_of(master, many(strands, :cotton, 40), mother: darzi_with([:cotton]))
  expect work.visit is not none and work.seam.holding() == stitches
}
