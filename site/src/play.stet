// The game that's being played, which is kept in the browser.
import storage
import ./rules/game { Game }

live saved = storage.slot("tailorbird", Game())

pub live game = @saved.value

fn new_seed() -> Int { Random.below(1_000_000_000) }

pub fn build_nest() {
  seed = new_seed()
  _ = @saved.change(it => it.build_nest(seed))
}
