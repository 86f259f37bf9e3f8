// All that the player decides in a season.
import ../play
import ../rules/calendar
import ./garden_panel { GardenPanel }
import ./practice_panel { PracticePanel }
import ./tray_panel { TrayPanel }

pub view Plans() {
  live season = play.game.season()

  <fieldset class="plans sheet" aria-label="This season">
    <header>
      <h2>{calendar.date_of(play.game.turn())}</h2>
      <p class="forecast">
        "Expect {@season.weather}, pulling up to {@season.wind} g on a stitch."
      </p>
    </header>
    <section><h3>"Grow"</h3><GardenPanel/></section>
    <section>
      <h3>"Leave out" <small>"what she doesn’t use blows away"</small></h3><TrayPanel/>
    </section>
    <section>
      <h3>
        "Practice" <small>"{play.game.mornings_left.with_noun("morning", "mornings")} left"</small>
      </h3>
      <PracticePanel/>
    </section>
    <button class="primary" on.click={play.build_nest()}>"Let her sew a nest"</button>
  </fieldset>
}
