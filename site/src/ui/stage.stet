// The picture, with its caption and the buttons that control a show.
import icons { Icon }
import ../play
import ../story/advice { advice_text, welcome }
import ../story/captions
import ../theater
import ./scene { Scene }
import ./steady { RoomFor }

pub view Stage() {
  <section id="stage" class="sheet" aria-label="The garden" tabindex="-1">
    <Scene/>
    <footer>
      // No other advice is as long, and nor is any caption of a drill.
      <RoomFor words={welcome}/>
      <p class="caption">
        if theater.has_the_floor and theater.shot is some(shot) {
          {captions.caption(shot.beat)}
        } else {
          {advice_text(play.game)}
        }
      </p>
      if theater.is_playing { <Controls/> }
    </footer>
  </section>
}

view Controls() {
  <div class="controls">
    <button
      class="icon"
      aria-label={if theater.is_paused { "Resume" } else { "Pause" }}
      on.click={theater.toggle_pause()}
    >
      <Icon name={if theater.is_paused { icons.play } else { icons.pause }}/>
    </button>
    <button
      class="icon"
      aria-label="Faster"
      aria-pressed={theater.is_fast}
      on.click={theater.toggle_speed()}
    >
      <Icon name={icons.fast_forward}/>
    </button>
    <button on.click={theater.skip()}>"Skip"</button>
  </div>
}
