// A mother's visit to her daughter's nest, to sew its first stitch.
import json { Json }
import ./family { Bird }
import ./moves { Move }
import ./nest { Nest }
import ./seam { Stitch }
import ./sketch { are_possible, sewn, trials_keep_passes }
import ./skills { uses }

// She threaded the stitch with the move at this position, and drew it snug with the next.
pub data Visit is Json { mother: Bird, at: Size }

// She came when the leaf had only been pierced, so her stitch is the first. Nobody tugs it again.
pub fn Visit.fits(self, moves: [Move]) -> Bool {
  @at < moves.size - 1
    and moves[..@at].all(move => move is :pierce(_) | :miss_leaf(_))
    and moves[@at] is :thread(_)
    and moves[@at + 1] == :tug(0, :just_right)
    and moves[@at + 2..].all(move => move is not :tug(0, _))
}

// Her two moves make one snug stitch, which is the nest's first. Every other strand is one that her
// daughter threaded, and her daughter tugs only if she has a stitch of her own.
pub proof fn a_mother_sews_just_the_first_stitch(nest: Nest) {
  claim if nest.visit is some(visit) {
    nest.moves[visit.at] is :thread(pass)
      and sewn(nest.moves[..visit.at + 2]).stitches == [Stitch { pass, state: :snug }]
      and nest.remains.stitches.first()?.pass == pass
  }

  claim uses(nest.own_moves(), :piercing) == uses(nest.moves, :piercing)
  claim uses(nest.own_moves(), :threading)
    == nest.own_stitches().size + nest.remains.loose_ends.size
  claim uses(nest.own_moves(), :tightening) == 0 or not nest.own_stitches().is_empty()

  skills.work_leaves_a_trace(nest.moves)
  trials_keep_passes(sewn(nest.moves), nest.trials)
  if nest.visit is some(visit) { moves_keep_her_stitch(visit, nest.moves) }
}

proof fn moves_keep_her_stitch(visit: Visit, moves: [Move]) {
  require are_possible(moves) and visit.fits(moves)
  claim moves[visit.at] is :thread(pass)
    and sewn(moves[..visit.at + 2]).stitches == [Stitch { pass, state: :snug }]
    and sewn(moves).stitches.first()?.pass == pass
  claim sewn(moves).stitches.size > 1 or uses(moves[visit.at + 2..], :tightening) == 0

  if moves.size > visit.at + 2 {
    moves_keep_her_stitch(visit, moves[..moves.size - 1])
  } else {
    skills.work_leaves_a_trace(moves[..visit.at])
  }
}
