// Moves bundles between the player's basket and the bird's tray.
import icons { Icon }
import ../play
import ../rules/materials { Fiber }
import ../rules/sewing { most_stitches_planned, stitches_planned }
import ../rules/supplies { garden_fibers, strands_in_a_bundle, tray_size }
import ./steady { RoomFor }
import ./swatch { Swatch }

const short_silk = "Spider silk is often too short for a slanting stitch, so she may make fewer."

fn total(bundles: Int, stitches: Int) -> Text {
  strands = bundles * strands_in_a_bundle
  "{bundles} of {tray_size} bundles out: {strands} strands for the {stitches} stitches she’ll try."
}

pub view TrayPanel() {
  live bundles = play.game.supplies.tray.size

  <ul>
    for fiber in garden_fibers { <FiberRow fiber={fiber}/> }
  </ul>
  <p class="tray-total">
    // A drill can teach her to try more stitches.
    <RoomFor words={total(@bundles, most_stitches_planned)}/>
    {total(@bundles, stitches_planned(play.game.skills))}
  </p>
  if play.game.supplies.tray.has(:silk) { <SilkNote/> }
  if play.game.litter().first() is some(litter) {
    <p>"A bit of {litter.label} has blown in, too."</p>
  }
  <p class="prospect">"At best, her cradle will hold {play.game.best_capacity()} g."</p>
}

// Short silk only matters once she knows the zigzag. A drill can teach her that, so until then the
// note's room is kept.
view SilkNote() {
  if play.game.skills.has(:zigzag) {
    <p>{short_silk}</p>
  } else {
    <p class="room-for-note"><RoomFor words={short_silk}/></p>
  }
}

view FiberRow(fiber: Fiber) {
  live on_tray = play.game.supplies.tray.count(bundle => bundle == fiber)
  live in_basket = play.game.supplies.basket.count(bundle => bundle == fiber)

  <li>
    <Swatch material={:fiber(fiber)}/>
    <div>
      <b class="material">{fiber.label}</b>
      <small>
        "holds {fiber.strength} g · {fiber.shortest}–{fiber.longest} mm · "
        <span class="spare">"{@in_basket} spare"</span>
      </small>
    </div>
    <button
      class="icon small"
      aria-label="Take back {fiber.label}"
      disabled={@on_tray == 0}
      on.click={play.take_back(fiber)}
    >
      <Icon name={icons.minus}/>
    </button>
    <output aria-label="Bundles of {fiber.label} left out">"{@on_tray}"</output>
    <button
      class="icon small"
      aria-label="Leave out {fiber.label}"
      disabled={not play.game.supplies.can_leave_out(fiber)}
      on.click={play.leave_out(fiber)}
    >
      <Icon name={icons.plus}/>
    </button>
  </li>
}
