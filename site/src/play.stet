// The game that's being played, which is kept in the browser.
import storage
import widgets/toasts
import ./rules/drill { scrap_leaf }
import ./rules/game { Game }
import ./rules/garden { Plant, Pot }
import ./rules/materials { Fiber }
import ./rules/nest { Nest }
import ./rules/skills { Skill }
import ./story/review
import ./story/script
import ./theater { Show }

live saved = storage.slot("tailorbird", Game(), on.outside_change: carry_on())

// A season is saved before it's shown. Until the player has seen it through, the page goes on
// drawing the game as it was, so as not to give the ending away.
var before_the_show: Game? = none

pub live latest = @saved.value
pub live game = @before_the_show else @latest
pub live is_unreadable = @saved.is_unreadable

pub fn carry_on() {
  @before_the_show = none
  theater.close()
}

pub fn start_over() {
  carry_on()
  @saved.set(Game())
}

fn new_seed() -> Int { Random.below(1_000_000_000) }

pub fn build_nest() {
  seed = new_seed()
  @before_the_show = @latest
  nest = @saved.change(it => it.build_nest(seed))
  show_nest(nest, @latest.turn() - 1)
}

pub fn replay(nest: Nest, turn: Size) {
  show_nest(nest, turn)
  @before_the_show = none
}

fn show_nest(nest: Nest, turn: Size) {
  theater.start(Show {
    lesson: :nest,
    turn,
    bird: @latest.bird_at(turn),
    leaf: nest.leaf,
    beats: script.of_nest(nest),
  })
}

pub fn plant(pot: Pot, seedling: Plant) { @saved.change(it => it.plant(pot, seedling)) }

pub fn leave_out(fiber: Fiber) { @saved.change(it => it.leave_out(fiber)) }

pub fn take_back(fiber: Fiber) { @saved.change(it => it.take_back(fiber)) }

// Returns false if the master who was `offered` has retired since, or her game was started over.
pub fn hand_on(offered: Game, gift: Skill) -> Bool {
  carry_on()
  @saved.change(it => it.sampler.starts_with(offered.sampler) and it.hand_on(offered.bird(), gift))
}

pub fn practice(skill: Skill) {
  seed = new_seed()
  before = copy @latest.skills
  drill = @saved.change(it => it.practice(skill, seed)) else return
  for news in review.news_of_knacks(before, @latest.skills) { toasts.show(news, kind: :success) }
  theater.start(Show {
    lesson: :drill,
    turn: @game.turn(),
    bird: @game.bird(),
    leaf: scrap_leaf,
    beats: script.of_drill(drill),
  })
}
