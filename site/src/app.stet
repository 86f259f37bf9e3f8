import widgets/dialog
import ./play
import ./story/milestones
import ./theater
import ./ui/field_notes { FieldNotes }
import ./ui/plans { Plans }
import ./ui/record_panel { RecordPanel }
import ./ui/sampler { Sampler }
import ./ui/stage { Stage }

view Page() {
  <main class="light">
    <header>
      <h1>"The Tailorbird’s Apprenticeship"</h1>
      <p class="goal">
        if milestones.next(play.game.sampler) is some(milestone) {
          "Next, help her {milestone.goal}."
        } else {
          "Darzi is a master tailor, and sews on for the love of it."
        }
      </p>
    </header>
    <div class="workshop">
      <Stage/>
      if theater.show is some(show) and show.lesson == :nest {
        <FieldNotes show={show}/>
      } else {
        <Plans/>
      }
    </div>
    <RecordPanel/>
    <Sampler/>
    <dialog.ConfirmDialog/>
  </main>
}
