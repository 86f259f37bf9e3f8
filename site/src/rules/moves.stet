// The single things that the bird does with her beak. Each one uses exactly one skill.
import json { Json }
import ./seam { Damage, Pass, Seam, Spot }
import ./sketch { sketch_of }

pub type Pull = too_weak | just_right | too_hard(Damage)
pub Pull is Json

pub type Move =
  | pierce(Spot)
  | miss_leaf(Spot)
  | thread(Pass)
  | miss_hole(Pass)
  | tug(stitch: Size, pull: Pull)

pub Move is Json

pub fn Move.apply(self, edit seam: Seam) {
  claim if sketch_of(old seam).allows(self) {
    sketch_of(seam) == sketch_of(old seam).after_move(self)
  }

  match self {
    :pierce(spot) => seam.pierce(spot)
    :thread(pass) => seam.thread(pass)
    :miss_hole(pass) => seam.leave_loose(pass)
    :tug(stitch, :just_right) => seam.tighten(stitch)
    :tug(_, :too_hard(damage)) => seam.suffer(damage)
    :miss_leaf(_) | :tug(_, :too_weak) => {}
  }
}
