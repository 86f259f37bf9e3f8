import ./play
import ./rules/calendar
import ./ui/scene { Scene }

view Page() {
  <main class="light">
    <header>
      <h1>"The Tailorbird’s Apprenticeship"</h1>
    </header>
    <div class="workshop">
      <Scene/>
      <div class="plans">
        <h2>{calendar.date_of(play.game.turn())}</h2>
        <button class="primary" on.click={play.build_nest()}>"Let her sew a nest"</button>
      </div>
    </div>
  </main>
}
