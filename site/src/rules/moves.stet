// The single things that the bird does with her beak. Each one uses exactly one skill.
import json { Json }
import ./seam { Damage, Pass, Seam, Spot }
import ./sketch { sketch_of }

pub type Pull = too_weak | just_right | too_hard(Damage)
pub Pull is Json

pub type Move =
  | pierce(Spot)
  | miss_leaf(Spot)
  | thread(Pass)
  | miss_hole(Pass)
  | tug(stitch: Size, pull: Pull)

pub Move is Json

// Whether the seam has the holes and the stitches that the move names.
pub fn Move.fits(self, seam: Seam) -> Bool {
  claim result == sketch_of(seam).allows(self)

  match self {
    :pierce(_) | :miss_leaf(_) => true
    :thread(pass) | :miss_hole(pass) => seam.has_holes_for(pass)
    :tug(stitch, :too_hard(damage)) => stitch < seam.stitches.size and seam.can_suffer(damage)
    :tug(stitch, _) => stitch < seam.stitches.size
  }
}

pub fn Move.apply(self, edit seam: Seam) {
  proved require sketch_of(seam).allows(self)
  claim sketch_of(seam) == sketch_of(old seam).after_move(self)

  match self {
    :pierce(spot) => seam.pierce(spot)
    :thread(pass) => seam.thread(pass)
    :miss_hole(pass) => seam.leave_loose(pass)
    :tug(stitch, :just_right) => seam.tighten(stitch)
    :tug(_, :too_hard(damage)) => seam.suffer(damage)
    :miss_leaf(_) | :tug(_, :too_weak) => {}
  }
}
