// The pots, and the dialog in which the player chooses what to plant.
import widgets/dialog
import ../art/plants { PottedPlant }
import ../play
import ../rules/garden { Plant, Planting, Pot, crop_of, pot_count }

table character(plant: Plant) -> Str {
  :turmeric   => "Soft, and easy for a beginner to pierce."
  :almond     => "Leathery, and a little harder to pierce."
  :teak       => "The hardest to pierce, and the best in a gale."
  :lemongrass => "Grass is long, but only good for a breeze."
  :cotton     => "A sound thread, and long enough for crosses."
  :jasmine    => "Spiders move in. Their silk is strong, but short."
}

fn yield_of(plant: Plant) -> Text {
  match crop_of(plant) {
    :leaves(leaf) => "Leaves that grip {leaf.toughness} g a stitch"
    :bundles(fiber, count) => "{count.with_noun("bundle", "bundles")} of {fiber.label} a season"
  }
}

fn readiness(seasons: Int) -> Text {
  if seasons == 0 { "grown" } else { "in {seasons.with_noun("season", "seasons")}" }
}

pub view GardenPanel() {
  var open_pot: Pot? = none

  <div class="pots">
    for pot in 0..pot_count {
      planting = play.game.garden.pots[pot]
      <button
        class="plain pot"
        aria-label="Pot {pot + 1}: {planting?.plant.label else "empty"}"
        on.click={@open_pot = pot}
      >
        <PotPicture planting={planting}/>
        if planting is some(growing) {
          <b>{growing.plant.label}</b>
          <small>{readiness(growing.seasons_left)}</small>
        } else {
          <b>"Empty"</b>
          <small class="invitation">"plant it"</small>
        }
      </button>
    }
  </div>
  if @open_pot is some(pot) { <SeedPackets pot={pot} on.close={@open_pot = none}/> }
}

view PotPicture(planting: Planting?) {
  <svg viewBox="-24 -49 48 63" aria-hidden="true"><PottedPlant planting={planting}/></svg>
}

view SeedPackets(pot: Pot, on.close) {
  live current = play.game.garden.pots[pot]?.plant
  live can_replant = play.game.garden.can_replant(pot)

  <dialog.Dialog class="seeds" aria-label="Choose a plant" on.close={on.close()}>
    // The focus starts on the harmless button. Below the plants, it would scroll the warning away.
    <header>
      <h2>"What shall grow here?"</h2>
      <button autofocus on.click={on.close()}>"Leave it"</button>
    </header>
    if not @can_replant {
      <p>"These are her only leaves. Grow another leafy plant before you dig this one up."</p>
    } else if @current is some(current) {
      <p>"{current.label} is growing here, and will be dug up."</p>
    }
    <div class="packets">
      for plant in Plant.all {
        <button
          class="plain packet"
          aria-label="Plant {plant.label}"
          aria-describedby="about-{plant.name}"
          disabled={not @can_replant or @current == plant}
          on.click={
            play.plant(pot, plant)
            on.close()
          }
        >
          <PotPicture planting={Planting { plant }}/>
          <b>{plant.label}</b>
          <span id="about-{plant.name}">
            "{yield_of(plant)}, ready {readiness(plant.seasons_to_grow)}."
            <small>{character(plant)}</small>
          </span>
        </button>
      }
    </div>
  </dialog.Dialog>
}
