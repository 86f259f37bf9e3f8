// The most that a cradle could hold, from what there is to sew it with.
import ./choices { strands_in, times_fetched }
import ./materials { Fiber, Leaf, Strand }
import ./nest { Nest }
import ./seam { Seam, Stitch }
import ./sketch { sketch_of }
import ./strength { capacity, grip }

// A stitch is no stronger than its fiber, or than the leaf that it's in.
fn best_grip(fiber: Fiber, leaf: Leaf) -> Int { min(fiber.strength, leaf.toughness) }

// `fibers` has an item for each strand. She's taken to use the strongest, whatever their length.
pub fn best_capacity(fibers: [Fiber], leaf: Leaf, stitches: Size) -> Int {
  claim result <= 12 * stitches

  strongest_first = fibers.sorted_by(fiber => -fiber.strength)
  strongest_first[..min(stitches, fibers.size)].sum(fiber => best_grip(fiber, leaf))
}

// No choice of that many strands, or fewer, adds up to more.
pub proof fn no_choice_is_better(chosen: [Fiber], fibers: [Fiber], leaf: Leaf, stitches: Size) {
  require chosen.size <= stitches
  require every fiber: Fiber { chosen.count_of(fiber) <= fibers.count_of(fiber) }
  claim chosen.sum(fiber => best_grip(fiber, leaf)) <= best_capacity(fibers, leaf, stitches)

  the_first_are_best(chosen, fibers.sorted_by(fiber => -fiber.strength), leaf, stitches)
}

// The strongest strand is matched with itself if it was chosen, and otherwise with any that was.
proof fn the_first_are_best(chosen: [Fiber], sorted: [Fiber], leaf: Leaf, stitches: Size) {
  require chosen.size <= stitches
  require every fiber: Fiber { chosen.count_of(fiber) <= sorted.count_of(fiber) }
  require every later in 0..sorted.size {
    every earlier in 0..later { sorted[earlier].strength >= sorted[later].strength }
  }

  claim chosen.sum(fiber => best_grip(fiber, leaf))
    <= sorted[..min(stitches, sorted.size)].sum(fiber => best_grip(fiber, leaf))

  if not chosen.is_empty() {
    prove sorted.has(chosen[0])
    at = chosen.find(sorted[0]) else 0
    the_first_are_best(chosen.without(at), sorted[1..], leaf, stitches - 1)
  }
}

spec fn holding_fibers(stitches: [Stitch]) -> [Fiber] {
  stitches.filter(stitch => stitch.state.is_holding).map(stitch => stitch.pass.strand.fiber)
}

proof fn each_stitch_is_one_strand(seam: Seam, leaf: Leaf, count: Size) {
  require count <= seam.stitches.size

  spec stitches = seam.stitches[..count]
  claim holding_fibers(stitches).size == stitches.count(stitch => stitch.state.is_holding)
  claim every fiber: Fiber {
    holding_fibers(stitches).count_of(fiber) <= stitches.count(it => it.pass.strand.fiber == fiber)
  }

  claim stitches.sum(stitch => grip(seam, leaf, stitch))
    <= holding_fibers(stitches).sum(fiber => best_grip(fiber, leaf))

  if count > 0 {
    each_stitch_is_one_strand(seam, leaf, count - 1)
    strength.no_stitch_is_overrated(seam, leaf, count - 1)
  }
}

// This goes for any seam that's made of those strands, and has no more stitches that hold.
proof fn no_seam_is_better(seam: Seam, fibers: [Fiber], leaf: Leaf, stitches: Size) {
  require seam.holding() <= stitches
  require every fiber: Fiber {
    strands_in(sketch_of(seam)).count(strand => strand.fiber == fiber) <= fibers.count_of(fiber)
  }

  claim capacity(seam, leaf) <= best_capacity(fibers, leaf, stitches)

  // The stitches that hold are one choice of strands, and no choice is better.
  each_stitch_is_one_strand(seam, leaf, seam.stitches.size)
  no_choice_is_better(holding_fibers(seam.stitches), fibers, leaf, stitches)
}

// She fetched only these strands, which are of these fibers. So the nest has no others, and holds
// no more than they could.
pub proof fn no_nest_beats_its_strands(
  nest: Nest,
  strands: [Strand],
  fibers: [Fiber],
  stitches: Size,
) {
  require every strand: Strand {
    times_fetched(nest.moves, strand) <= strands.count_of(strand)
  }

  require every fiber: Fiber {
    strands.count(strand => strand.fiber == fiber) == fibers.count_of(fiber)
  }

  require nest.cradle.holding() <= stitches

  spec used = strands_in(sketch_of(nest.remains))
  claim every strand: Strand { used.count_of(strand) <= strands.count_of(strand) }
  claim every strand in used { strands.has(strand) }
  claim every fiber: Fiber {
    used.count(strand => strand.fiber == fiber) <= fibers.count_of(fiber)
  }

  claim nest.capacity() <= best_capacity(fibers, nest.leaf, stitches)

  choices.nest_has_what_she_fetched(nest)
  prove every fiber: Fiber {
    used.count(strand => strand.fiber == fiber) <= strands.count(strand => strand.fiber == fiber)
  } by {
    choices.no_fiber_is_overused(used, strands, fiber)
  }

  no_seam_is_better(nest.cradle, fibers, nest.leaf, stitches)
}
