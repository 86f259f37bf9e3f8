import ./ui/plans { Plans }
import ./ui/record_panel { RecordPanel }
import ./ui/scene { Scene }

view Page() {
  <main class="light">
    <header>
      <h1>"The Tailorbird’s Apprenticeship"</h1>
    </header>
    <div class="workshop">
      <Scene/>
      <Plans/>
    </div>
    <RecordPanel/>
  </main>
}
