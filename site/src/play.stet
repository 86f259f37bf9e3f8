// The game that's being played, which is kept in the browser.
import storage
import ./rules/game { Game }
import ./rules/garden { Bed, Plant }
import ./rules/materials { Fiber }
import ./rules/skills { Skill }

live saved = storage.slot("tailorbird", Game())

pub live game = @saved.value

fn new_seed() -> Int { Random.below(1_000_000_000) }

pub fn build_nest() {
  seed = new_seed()
  _ = @saved.change(it => it.build_nest(seed))
}

pub fn plant(bed: Bed, seedling: Plant) { @saved.change(it => it.plant(bed, seedling)) }

pub fn leave_out(fiber: Fiber) { @saved.change(it => it.leave_out(fiber)) }

pub fn take_back(fiber: Fiber) { @saved.change(it => it.take_back(fiber)) }

pub fn practice(skill: Skill) {
  seed = new_seed()
  _ = @saved.change(it => it.practice(skill, seed))
}
