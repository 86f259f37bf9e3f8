// What it means for a nest to be sewn by her record, from the strands that were there. None of this
// runs in the page.
import ./materials { Fiber, Strand }
import ./mending { is_rung }
import ./moves { Move }
import ./nest { Nest }
import ./record { Record }
import ./seam { Damage, Pass }
import ./sewing { Mother }
import ./sketch { Sketch, are_possible, sewn, sketch_of, trials_keep_passes }
import ./visit { Visit }

// What she has to choose from as she begins a nest, and what she goes by.
pub spec data Offer { strands: List<Strand>, record: Record, can_measure: Bool }

pub spec fn times_fetched(moves: [Move], strand: Strand) -> Int {
  moves.count(move => move is :thread(pass) | :miss_hole(pass) and pass.strand == strand)
}

// The earlier moves haven't used up the strand, and if she can measure, it will reach.
pub spec fn Offer.is_open(self, earlier: [Move], pass: Pass) -> Bool {
  times_fetched(earlier, pass.strand) < @strands.count_of(pass.strand)
    and (not @can_measure or sewn(earlier).can_join(pass))
}

pub spec fn Offer.is_first_choice(self, earlier: [Move], pass: Pass) -> Bool {
  @is_open(earlier, pass) and every strand in @strands {
    if @is_open(earlier, Pass { ..pass, strand }) {
      @record.prefers_fiber(pass.strand.fiber, strand.fiber)
    }
  }
}

// Each time that she fetched a strand, it was her first choice of those that were open to her. The
// one that her mother fetched is left to `is_visited_by`.
pub spec fn Offer.accounts_for(self, moves: [Move], visit: Visit?) -> Bool {
  every at in 0..moves.size {
    if moves[at] is :thread(pass) | :miss_hole(pass) and visit?.at != at {
      @is_first_choice(moves[..at], pass)
    }
  }
}

pub spec fn pecks_in(moves: [Move]) -> [Move] {
  moves.filter(move => move is :pierce(_) | :miss_leaf(_))
}

// The pass is between the holes that are nearest to the last of the six rows, with a strand from
// the bundles that will reach.
pub spec fn could_sew(mother: Mother, strands: [Strand], leaf: Sketch, pass: Pass) -> Bool {
  is_rung(leaf.holes, pass, 5)
    and strands.has(pass.strand)
    and mother.bundles.has(pass.strand.fiber)
    and leaf.can_join(pass)
}

// It's her first choice of the passes that she could sew, and is none only if there are none.
pub spec fn would_sew(mother: Mother, strands: [Strand], leaf: Sketch, chosen: Pass?) -> Bool {
  (chosen is not some(pass) or could_sew(mother, strands, leaf, pass)) and every other: Pass {
    if could_sew(mother, strands, leaf, other) {
      chosen is some(best) and mother.record.prefers_fiber(best.strand.fiber, other.strand.fiber)
    }
  }
}

// If there was a mother to come, she came after the last peck and sewed as she would, or else had
// nothing that she could sew. Nobody else came.
pub spec fn is_visited_by(
  mother: Mother?,
  strands: [Strand],
  moves: [Move],
  visit: Visit?,
) -> Bool {
  visitor = mother else return visit is none
  pecks = pecks_in(moves)
  if visit is none { return would_sew(visitor, strands, sewn(pecks), none) }
  visit?.mother == visitor.bird
    and visit?.at == pecks.size
    and moves.get(pecks.size) is some(:thread(pass))
    and would_sew(visitor, strands, sewn(pecks), pass)
}

// Every strand that's in the leaf, whether it holds, has broken or hangs loose.
pub spec fn strands_in(sketch: Sketch) -> [Strand] {
  sketch.stitches.map(stitch => stitch.pass.strand) + sketch.loose_ends.map(pass => pass.strand)
}

// A nest has just the strands that she fetched. Its trials neither add one nor take one away.
pub proof fn nest_has_what_she_fetched(nest: Nest) {
  claim strands_in(sketch_of(nest.cradle)) == strands_in(sketch_of(nest.remains))
  claim every strand: Strand {
    strands_in(sketch_of(nest.remains)).count_of(strand) == times_fetched(nest.moves, strand)
  }

  // The cradle and the remains both have the strands that the moves put in.
  trials_keep_passes(sewn(nest.moves), nest.trials[..1])
  trials_keep_passes(sewn(nest.moves), nest.trials)
  prove every strand: Strand {
    strands_in(sewn(nest.moves)).count_of(strand) == times_fetched(nest.moves, strand)
  } by {
    moves_add_strands(nest.moves, strand)
  }
}

proof fn moves_add_strands(moves: [Move], strand: Strand) {
  require are_possible(moves)
  claim strands_in(sewn(moves)).count_of(strand) == times_fetched(moves, strand)

  if moves.last() is some(last) {
    earlier = moves[..moves.size - 1]
    moves_add_strands(earlier, strand)
    if last is :tug(_, :too_hard(damage)) { damage_keeps_strands(sewn(earlier), damage) }
  }
}

proof fn damage_keeps_strands(sketch: Sketch, damage: Damage) {
  claim strands_in(sketch.after_damage(damage)) == strands_in(sketch)
}

// If no strand is used more often than it was offered, then nor is any fiber.
pub proof fn no_fiber_is_overused(used: [Strand], offered: [Strand], fiber: Fiber) {
  require every strand: Strand { used.count_of(strand) <= offered.count_of(strand) }
  claim used.count(strand => strand.fiber == fiber)
    <= offered.count(strand => strand.fiber == fiber)

  if used.last() is some(last) and offered.find(last) is some(at) {
    no_fiber_is_overused(used[..used.size - 1], offered.without(at), fiber)
  }
}
