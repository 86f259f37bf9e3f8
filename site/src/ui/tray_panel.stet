// Moves bundles between the player's basket and the bird's tray.
import icons { Icon }
import ../play
import ../rules/materials { Fiber }
import ../rules/sewing
import ../rules/supplies { garden_fibers, strands_in_a_bundle, tray_size }
import ./swatch { Swatch }

pub view TrayPanel() {
  live bundles = play.game.supplies.tray.size

  <ul>
    for fiber in garden_fibers { <FiberRow fiber={fiber}/> }
  </ul>
  <p class="tray-total">
    "{@bundles} of {tray_size} bundles out: {@bundles * strands_in_a_bundle} strands"
    " for the {sewing.stitches_planned(play.game.skills)} stitches she’ll try."
  </p>
  if play.game.supplies.tray.has(:silk) and play.game.skills.has(:zigzag) {
    <p>"Spider silk is often too short for a slanting stitch, so she may make fewer."</p>
  }
  if play.game.litter().first() is some(litter) {
    <p>"A bit of {litter.label} has blown in, too."</p>
  }
  <p class="prospect">"At best, her cradle will hold {play.game.best_capacity()} g."</p>
}

view FiberRow(fiber: Fiber) {
  live on_tray = play.game.supplies.tray.count(bundle => bundle == fiber)
  live in_basket = play.game.supplies.basket.count(bundle => bundle == fiber)

  <li>
    <Swatch material={:fiber(fiber)}/>
    <div>
      <b class="material">{fiber.label}</b>
      <small>
        "holds {fiber.strength} g · {fiber.shortest}–{fiber.longest} mm · "
        <span class="spare">"{@in_basket} spare"</span>
      </small>
    </div>
    <button
      class="icon small"
      aria-label="Take back {fiber.label}"
      disabled={@on_tray == 0}
      on.click={play.take_back(fiber)}
    >
      <Icon name={icons.minus}/>
    </button>
    <output aria-label="Bundles of {fiber.label} left out">"{@on_tray}"</output>
    <button
      class="icon small"
      aria-label="Leave out {fiber.label}"
      disabled={not play.game.supplies.can_leave_out(fiber)}
      on.click={play.leave_out(fiber)}
    >
      <Icon name={icons.plus}/>
    </button>
  </li>
}
