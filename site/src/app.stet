import widgets/dialog
import widgets/toasts
import ./play
import ./rules/family { Bird }
import ./story/milestones
import ./theater
import ./ui/celebration { Celebration }
import ./ui/field_notes { FieldNotes }
import ./ui/plans { Plans }
import ./ui/record_panel { RecordPanel }
import ./ui/sampler { Sampler }
import ./ui/stage { Stage }
import ./ui/steady { UnreadableWarning, Workshop }

// No handler starts over unless the player has said yes.
claim before play.start_over() { dialog.confirm returned true }

fn confirm_start_over() {
  is_sure = await dialog.confirm(
    "Start over with a new bird?",
    detail: "Her skills, the garden and the whole sampler will be lost.",
    accept: "Unpick it all",
    decline: "Keep going",
    is_destructive: true,
  )
  if is_sure { play.start_over() }
}

table meaning_of(bird: Bird) -> Str {
  :darzi => "tailor"
  :sui   => "needle"
  :dhaga => "thread"
  :tanka => "stitch"
}

view Page() {
  live bird = play.game.bird()

  <main class="light">
    <header id="masthead">
      <h1>"The Tailorbird’s Apprenticeship"</h1>
      <p class="goal">
        if milestones.next(play.game) is some(milestone) {
          "Next, help her {milestone.goal(@bird)}."
        } else {
          "{@bird.label} is a master tailor, and sews on for the love of it."
        }
      </p>
    </header>
    <UnreadableWarning/>
    if play.game.masterpiece_of(:tanka) is not none { <Celebration/> }
    <Workshop>
      view stage() { <Stage/> }
      if theater.show is some(show) and show.lesson == :nest {
        <FieldNotes show={show}/>
      } else {
        <Plans/>
      }
    </Workshop>
    <RecordPanel/>
    <Sampler/>
    <footer>
      <p>
        "Real tailorbirds do sew their nests, in gardens from India to Java. "
        "{@bird.label} is Hindi for {meaning_of(@bird)}."
      </p>
      <button class="ghost" on.click={await confirm_start_over()}>"Start over"</button>
    </footer>
    <dialog.ConfirmDialog/>
    <toasts.ToastList/>
  </main>
}
