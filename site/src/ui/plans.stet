// All that the player decides in a season.
import widgets/dialog
import widgets/toasts
import ../play
import ../rules/calendar
import ./garden_panel { GardenPanel }
import ./practice_panel { PracticePanel }
import ./succession { Succession }
import ./tray_panel { TrayPanel }

// A newcomer gets to watch her first nest at once. After that, lost practice is worth a question.
fn is_ready() -> Bool {
  could_learn = play.game.mornings_left > 0 and play.game.skills.most_in_need() is not none
  if play.game.turn() == 0 or not could_learn { return true }
  sampler = copy play.game.sampler
  bird = play.game.bird()
  is_sure = await dialog.confirm(
    "She still has time to practice",
    detail: "Mornings that she doesn’t use this season are lost.",
    accept: "Sew anyway",
    decline: "Practice first",
  )
  if is_sure and play.game.sampler != sampler {
    toasts.show("That season has already ended, in another tab.")
    return false
  }

  if is_sure and play.game.bird() != bird {
    toasts.show("{bird.label} has already left, in another tab.")
    return false
  }

  is_sure
}

pub view Plans() {
  live season = play.game.season()

  <section class="plans sheet" aria-label="This season">
    <header>
      <h2>{calendar.date_of(play.game.turn())}</h2>
      <p class="forecast">
        "Expect {@season.weather}, pulling up to {@season.wind} g on a stitch."
      </p>
    </header>
    <Succession/>
    <section>
      <h3>"Grow" <small>"she’ll choose a leaf of {play.game.favorite_leaf().label}"</small></h3>
      <GardenPanel/>
    </section>
    <section>
      <h3>"Leave out" <small>"what she doesn’t use blows away"</small></h3><TrayPanel/>
    </section>
    <section>
      <h3>
        "Practice" <small>"{play.game.mornings_left.with_noun("morning", "mornings")} left"</small>
      </h3>
      <PracticePanel/>
    </section>
    <button class="primary" on.click={if await is_ready() { play.build_nest() }}>
      "Let her sew a nest"
    </button>
  </section>
}
