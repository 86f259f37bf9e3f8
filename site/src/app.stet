import ./ui/plans { Plans }
import ./ui/record_panel { RecordPanel }
import ./ui/stage { Stage }

view Page() {
  <main class="light">
    <header>
      <h1>"The Tailorbird’s Apprenticeship"</h1>
    </header>
    <div class="workshop">
      <Stage/>
      <Plans/>
    </div>
    <RecordPanel/>
  </main>
}
