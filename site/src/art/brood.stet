// The eggs and chicks in a cradle, and how they leave it.
import ../rules/nest { Outcome }
import ../story/script { Brood }
import ./birds { Pose, Tailorbird }
import ./point { Point, ease }

// If there's an `outcome`, they go from the cradle to their fate as `time` goes from 0 to 1.
pub view Nestlings(brood: Brood, outcome: Outcome? = none, time: F64 = 0.0) {
  for at in 0..brood.count {
    order = F64(at)
    spacing = 11.0 + F64(brood.weight else 0) * 0.7
    home = Point((order - F64(brood.count - 1) / 2.0) * spacing, -5.0)
    place = home.toward(
      destination(outcome, order) else home,
      ease(time, order * 0.12, 0.6 + order * 0.12),
    )
    <g transform="translate({place.svg()})">
      if outcome == Outcome.fledged {
        <g class="fledgling" transform="scale(0.42)">
          <Tailorbird pose={Pose { beak: Point(-30.0, -20.0) }}/>
        </g>
      } else if brood.weight is some(weight) {
        <Chick weight={weight} delay={at * 170}/>
      } else {
        <Egg lean={at * 17 - 22}/>
      }
    </g>
  }
}

fn destination(outcome: Outcome?, order: F64) -> Point? {
  match try outcome {
    :fledged => Point(-128.0 + order * 20.0, -12.0 - 24.0 * (order * 2.7).cos() + order * 7.0)
    :outgrown => Point(22.0 + order * 19.0, 114.0)
    :blown_open => Point(order * 3.0, 135.0)
    :abandoned => none
  }
}

view Egg(lean: Int) {
  <g class="egg" transform="rotate({lean})">
    <path fill="#dff0e6" d="M0,-10C5,-10 9,5 0,5C-9,5 -5,-10 0,-10Z"/>
    <path class="speckles" d="M-2,-6h.1M2,-4h.1M-3,-1h.1M0,-2h.1M3,0h.1M1,-7.5h.1"/>
  </g>
}

// A chick hatches bare and pink, and has its feathers by the time it weighs 7 g.
view Chick(weight: Int, delay: Int) {
  <g transform="scale({0.5 + F64(weight) * 0.08})">
    <g class="chick weighs-{weight}" style.animation-delay="{delay}ms">
      <ellipse cy="0" rx="8" ry="7.5"/>
      <circle cy="-10" r="7"/>
      <path class="tuft" d="M-2,-16.5l-1.5,-3M0,-17v-3.5M2,-16.5l1.5,-3"/>
      <circle cx="-4" cy="-12" r="1.1" fill="#1f1710"/>
      <circle cx="4" cy="-12" r="1.1" fill="#1f1710"/>
      <path class="gape" d="M0,-12l3.2,3.6l-3.2,4l-3.2,-4Z"/>
    </g>
  </g>
}

// The down that she lines a cradle with before she lays.
pub view Lining() {
  for x in -27..=27 by 6 {
    <circle class="down" cx={x} cy={F64(2 - x * x / 90 - x.floor_mod(4))} r="6"/>
  }
}
