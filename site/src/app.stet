import ./art/cradle { Cradle }
import ./art/pouch { Pouch }
import ./play

view Page() {
  <main>
    <h1>"The Tailorbird’s Apprenticeship"</h1>
    <button class="primary" on.click={play.build_nest()}>"Let her sew a nest"</button>
    for turn, nest in play.game.sampler key turn {
      <svg viewBox="-55 -72 110 190" width="300" role="img" aria-label="A nest">
        <Cradle seam={nest.cradle} leaf={nest.leaf} pouch={Pouch(nest.cradle)}/>
      </svg>
    }
  </main>
}
