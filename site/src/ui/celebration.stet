// The family's four first masterpieces, for once the last bird is a master.
import ../art/birds { BirdPortrait }
import ../art/cradle { Cradle }
import ../art/pouch { Pouch }
import ../play
import ../rules/calendar { date_of }
import ../rules/family { Bird }
import ../theater

pub view Celebration() {
  // On a phone, the player is far below this when it appears. A replay that's starting comes first.
  task come_into_view {
    await next_draw()
    if not theater.is_playing { Window.scroll_into_view("celebration") }
  }

  <section id="celebration" class="celebration sheet">
    <hgroup>
      <h2>"A family of master tailors"</h2>
      <p>"The needle has passed from Darzi to Tanka, and all four have made a masterpiece."</p>
    </hgroup>
    <div class="masterpieces">
      for bird in Bird.all { <Masterpiece bird={bird}/> }
    </div>
  </section>
}

view Masterpiece(bird: Bird) {
  turn = play.game.masterpiece_of(bird) else return
  nest = play.game.sampler[turn]

  <figure>
    <svg viewBox="-46 -72 92 188" role="img" aria-label="{bird.label}’s first masterpiece">
      <Cradle seam={nest.cradle} leaf={nest.leaf} pouch={Pouch(nest.cradle)}/>
    </svg>
    <figcaption>
      <BirdPortrait bird={bird}/>
      <b>{bird.label}</b>
      <span>"{nest.capacity()} g"</span>
      <small>{date_of(turn)}</small>
    </figcaption>
  </figure>
}
