// The game that's being played, which is kept in the browser.
import storage
import ./rules/drill { scrap_leaf }
import ./rules/game { Game }
import ./rules/garden { Bed, Plant }
import ./rules/materials { Fiber }
import ./rules/skills { Skill }
import ./story/script
import ./theater { Show }

live saved = storage.slot("tailorbird", Game())

pub live game = @saved.value

fn new_seed() -> Int { Random.below(1_000_000_000) }

pub fn build_nest() {
  seed = new_seed()
  nest = @saved.change(it => it.build_nest(seed))
  theater.start(Show {
    occasion: :new_nest,
    turn: @game.turn() - 1,
    leaf: nest.leaf,
    beats: script.of_nest(nest),
  })
}

pub fn plant(bed: Bed, seedling: Plant) { @saved.change(it => it.plant(bed, seedling)) }

pub fn leave_out(fiber: Fiber) { @saved.change(it => it.leave_out(fiber)) }

pub fn take_back(fiber: Fiber) { @saved.change(it => it.take_back(fiber)) }

pub fn practice(skill: Skill) {
  seed = new_seed()
  drill = @saved.change(it => it.practice(skill, seed)) else return
  theater.start(Show {
    occasion: :drill,
    turn: @game.turn(),
    leaf: scrap_leaf,
    beats: script.of_drill(drill),
  })
}
