// All that the player decides in a season.
import widgets/dialog
import widgets/toasts
import ../play
import ../rules/calendar
import ./garden_panel { GardenPanel }
import ./practice_panel { PracticePanel }
import ./succession { Succession, say_that_she_has_left }
import ./tray_panel { TrayPanel }

// A newcomer gets to watch her first nest at once. After that, lost practice is worth a question.
fn is_worth_asking() -> Bool {
  could_learn = play.game.mornings_left > 0 and play.game.skills.most_in_need() is not none
  play.game.turn() > 0 and could_learn
}

// Another tab can move on while the dialog is open, and then a yes comes too late.
fn ask_then_sew() {
  sampler = copy play.game.sampler
  bird = play.game.bird()
  is_sure = await dialog.confirm(
    "She still has time to practice",
    detail: "Mornings that she doesn’t use this season are lost.",
    accept: "Sew anyway",
    decline: "Practice first",
  )
  if not is_sure { return }
  if play.game.sampler != sampler {
    toasts.show("That season has already ended, in another tab.")
  } else if play.game.bird() != bird {
    say_that_she_has_left(bird)
  } else {
    play.build_nest()
  }
}

pub view Plans() {
  live season = play.game.season()

  <section class="plans sheet" aria-label="This season">
    <header>
      <h2>{calendar.date_of(play.game.turn())}</h2>
      <p class="forecast">
        "Expect {@season.weather}, pulling up to {@season.wind} g on a stitch."
      </p>
    </header>
    <Succession/>
    <section>
      <h3>"Grow" <small>"she’ll choose a leaf of {play.game.favorite_leaf().label}"</small></h3>
      <GardenPanel/>
    </section>
    <section>
      <h3>"Leave out" <small>"what she doesn’t use blows away"</small></h3><TrayPanel/>
    </section>
    <section>
      <h3>
        "Practice" <small>"{play.game.mornings_left.with_noun("morning", "mornings")} left"</small>
      </h3>
      <PracticePanel/>
    </section>
    <button
      class="primary"
      on.click={if is_worth_asking() { await ask_then_sew() } else { play.build_nest() }}
    >
      "Let her sew a nest"
    </button>
  </section>
}
