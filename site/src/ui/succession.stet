// The offer of an apprentice, and the dialog in which the player chooses her.
import widgets/dialog
import widgets/toasts
import ../art/gifts { AtHerGift }
import ../play
import ../rules/family { Bird }
import ../rules/game { Game }
import ../rules/skills { Skill }

pub fn say_that_she_has_left(bird: Bird) {
  toasts.show("{bird.label} has already left, in another tab.")
}

pub view Succession() {
  // The game as it was when the dialog opened, since another tab can move on meanwhile.
  var offered: Game? = none

  fn choose(gift: Skill) {
    game = @offered.take() else return
    if not play.hand_on(game, gift) { say_that_she_has_left(game.bird()) }

    // The button that opened the dialog has gone, so the focus can't go back to it.
    await next_draw()
    Window.focus("stage")
  }

  if play.game.can_hand_on() {
    <button class="offer" on.click={@offered = play.game}>"Take on an apprentice"</button>
  }
  if @offered is some(game) and game.bird().daughter() is some(daughter) {
    <Daughters
      mother={game.bird()}
      daughter={daughter}
      on.choose={await choose(value)}
      on.close={@offered = none}
    />
  }
}

view Daughters(mother: Bird, daughter: Bird, on.choose: Skill, on.close) {
  <dialog.Dialog class="succession" aria-label="Choose an apprentice" on.close={on.close()}>
    <h2>"Which daughter shall take the needle?"</h2>
    <p>
      "{mother.label} will retire for good. Her apprentice will be called {daughter.label}, and "
      "begins as she did, but learns one skill twice as fast. The pots, basket and tray all stay."
    </p>
    <p class="standard">"{daughter.label}’s masterpiece will need {daughter.standard} g."</p>
    <div class="daughters">
      for gift in Skill.all {
        <button class="plain daughter" on.click={on.choose(gift)}>
          <AtHerGift bird={daughter} gift={gift}/>
          <b>"Gifted in {gift.name}"</b>
        </button>
      }
    </div>
    <footer><button autofocus on.click={on.close()}>"Not yet"</button></footer>
  </dialog.Dialog>
}
