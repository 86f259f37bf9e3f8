// The trials that a finished cradle faces, and the damage that each one did.
import json { Json }
import ./seam { Damage, Seam }
import ./sketch { sketch_of }

pub type Strain = inspection | gust | chicks(weight: Int)
pub Strain is Json

pub data Trial is Json { strain: Strain, damage: List<Damage> }

pub fn Trial.inflict(self, edit seam: Seam) {
  claim sketch_of(seam) == sketch_of(old seam).after_all(@damage)
  claim never panics

  for damage in @damage { seam.suffer(damage) }
}

// The rest is for claims. It gives the trials apart from ordeal.stet, so that a slip there can't
// hide.

// What each chick weighs at the last trial, in grams.
pub const grown_chick_weight = 7

// The trials that a nest has to come through, in order.
pub const course: List<Strain> = [
  :inspection,
  :gust,
  :gust,
  :gust,
  :chicks(3),
  :chicks(5),
  :chicks(grown_chick_weight),
]

pub spec fn follows_the_course(trials: [Trial]) -> Bool {
  trials.size <= course.size and every at, trial in trials { trial.strain == course[at] }
}
