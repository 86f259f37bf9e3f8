// A mother's visit to her daughter's nest, to sew its first stitch.
import json { Json }
import ./family { Bird }
import ./moves { Move }

// She threaded the stitch with the move at this position, and drew it snug with the next.
pub data Visit is Json { mother: Bird, at: Size }

// She came when the leaf had only been pierced, so her stitch is the first. Nobody tugs it again.
pub fn Visit.fits(self, moves: [Move]) -> Bool {
  @at < moves.size - 1
    and moves[..@at].all(move => move is :pierce(_) | :miss_leaf(_))
    and moves[@at] is :thread(_)
    and moves[@at + 1] == :tug(0, :just_right)
    and moves[@at + 2..].all(move => move is not :tug(0, _))
}
