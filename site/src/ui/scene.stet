// The picture of the garden. It's measured in millimeters, from the top of the nest's seam.
import ../art/backdrop { Backdrop, Tray }
import ../art/birds { Tailorbird }
import ../art/brood { Lining, Nestlings }
import ../art/cradle { Cradle, Thread }
import ../art/pouch { Pouch }
import ../art/weather { Gust, Rain }
import ../play
import ../rules/calendar { Season, season_of }
import ../rules/family { Bird }
import ../rules/materials { Leaf }
import ../rules/seam { Seam }
import ../story/captions
import ../story/choreography { Shot, perched }
import ../story/script
import ../theater

pub view Scene() {
  live bird = theater.show?.bird else play.game.bird()
  live leaf = theater.show?.leaf else play.game.favorite_leaf()
  live season = season_of(theater.show?.turn else play.game.turn())
  live on_tray = if theater.has_the_floor and theater.show is some(show) {
    script.fibers_fetched(show.beats[theater.beat..])
  } else {
    play.game.on_offer()
  }

  <svg
    class="scene {@season.name}"
    class.drill={theater.is_drill}
    viewBox="-150 -92 300 215"
    role="img"
    aria-label="{@bird.label} in the garden, with a leaf of {@leaf.label}"
  >
    <Backdrop garden={play.game.garden}/>
    <Tray fibers={@on_tray}/>
    if theater.shot is some(shot) {
      <Performance shot={shot} time={theater.time} bird={@bird} leaf={@leaf} season={@season}/>
    } else {
      <g class="idle"><Cradle seam={Seam()} leaf={@leaf} pouch={Pouch(Seam())}/></g>
      <Tailorbird pose={perched} bird={@bird}/>
    }
    if @season == :monsoon { <Rain/> }
  </svg>
}

view Performance(shot: Shot, time: F64, bird: Bird, leaf: Leaf, season: Season) {
  <g transform="rotate({shot.swing(time, season.wind).to_fixed(2)} 0 -68)">
    <Cradle seam={shot.seam(time)} leaf={leaf} pouch={shot.pouch(time)}>
      <Nestlings brood={shot.beat.brood} outcome={shot.beat.outcome()} time={time}/>
      if shot.beat.brood.count > 0 { <Lining/> }
    </Cradle>
    if shot.carried(time) is some((fiber, path)) { <Thread fiber={fiber} path={path}/> }
    <Tailorbird pose={shot.pose(time)} bird={bird}/>
    if shot.visitors_pose(time) is some(pose) { <Tailorbird pose={pose} bird={shot.beat.visitor}/> }
  </g>
  if shot.beat.is_gust() { <Gust wind={season.wind} time={time}/> }
  if time >= shot.impact() and captions.cry(shot.beat) is some(cry) {
    <text class="cry" x="-84" y="-32">{cry}</text>
  }
}
