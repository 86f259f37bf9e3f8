// The picture of the garden. It's measured in millimeters, from the top of the nest's seam.
import ../art/backdrop { Backdrop, Tray }
import ../art/birds { Bird, Pose }
import ../art/cradle { Cradle }
import ../art/point { Point }
import ../art/pouch { Pouch }
import ../play
import ../rules/seam { Seam }

pub view Scene() {
  live leaf = play.game.favorite_leaf()

  <svg
    class="scene {play.game.season().name}"
    viewBox="-150 -92 300 215"
    role="img"
    aria-label="Darzi in the garden, with a leaf of {@leaf.label}"
  >
    <Backdrop garden={play.game.garden}/>
    <Tray fibers={play.game.on_offer()}/>
    <Cradle seam={Seam()} leaf={@leaf} pouch={Pouch(Seam())}/>
    <Bird pose={Pose { beak: Point(62.0, -23.0) }}/>
  </svg>
}
