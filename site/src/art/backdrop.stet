// The parts of the garden that stay where they are. The colors come from the season's class.
import ../rules/garden { Garden }
import ../rules/materials { Fiber }
import ./cradle { Thread }
import ./plants { PottedPlant }
import ./point { Point }

pub const tray_place = Point(104.0, 82.0)

pub view Backdrop(garden: Garden) {
  <linearGradient id="sky" x2="0" y2="1">
    <stop class="zenith" offset="0"/>
    <stop class="horizon" offset="0.75"/>
  </linearGradient>
  <rect x="-150" y="-92" width="300" height="215" fill="url(#sky)"/>
  <circle class="sun" cx="-96" cy="-22" r="27" opacity=".3"/>
  <circle class="sun" cx="-96" cy="-22" r="17"/>
  <path class="cloud" d="M-146,-4a7,7 0 0 1 9,-8a11,11 0 0 1 21,-2a8,8 0 0 1 13,10Z"/>
  <path class="cloud" d="M-78,-42a6,6 0 0 1 8,-7a9,9 0 0 1 17,0a6,6 0 0 1 9,7Z"/>
  <path class="hills" d="M-150,38Q-118,8 -84,30T-10,26T70,36T150,22V123H-150Z"/>
  <path
    class="trees"
    d="M-150,54a15,15 0 0 1 25,-5a19,19 0 0 1 34,3a14,14 0 0 1 24,3a22,22 0 0 1 40,0a30,30 0 0 1 54,0a17,17 0 0 1 30,2a15,15 0 0 1 26,-2a20,20 0 0 1 36,-3a18,18 0 0 1 31,0V123H-150Z"
  />
  <rect class="wall" x="-150" y="72" width="300" height="36"/>
  for x in -144..150 by 16 { <path class="niche" d="M{x},94v-8q0,-4 4,-6q4,2 4,6v8Z"/> }
  <rect class="niche" x="-150" y="70" width="300" height="4"/>
  <path class="lawn" d="M-150,102Q-60,98 20,103T150,101V123H-150Z"/>
  for pot, planting in garden.pots key pot {
    <g transform="translate({-133 + pot * 25} {101 + pot % 2 * 4})">
      <PottedPlant planting={planting}/>
    </g>
  }
  <Boughs/>
}

view Boughs() {
  for x in -145..160 by 11 {
    <path
      class="canopy"
      d="M0,0Q11,14 0,32Q-11,14 0,0Z"
      transform="translate({x} {-93 - (x * 5).floor_mod(13)}) rotate({(x * 47).floor_mod(70) - 35})"
    />
  }
  <path class="bough" d="M150,-88Q80,-72 20,-78T-84,-84Q-40,-72 14,-72T150,-77Z"/>
  <path class="bough" d="M150,4Q120,16 84,14Q78,14 72,12Q80,17 96,17.5T150,10Z"/>
  <path
    class="canopy"
    d="M132,11Q134,-6 148,-12Q148,4 132,11ZM124,15Q138,20 141,36Q126,30 124,15Z"
  />
  <path class="stalk" d="M3,-75Q0,-73 0,-66"/>
}

// Each item is drawn as a small hank.
pub view Tray(fibers: [Fiber]) {
  <g class="tray" transform="translate({tray_place.svg()})">
    <path class="bough" d="M-5,8h10l2,28h-14Z"/>
    for at, fiber in fibers key at {
      x = at * 8 - fibers.size * 4
      <Thread fiber={fiber} path="M{x + 2},4c-7,-18 9,-18 2,0c-2,-13 9,-13 2,0"/>
    }
    <path fill="#b9613a" d="M-29,2h58q-3,9 -16,9h-26q-13,0 -16,-9Z"/>
    <rect fill="#cf7849" x="-31" y="0.5" width="62" height="3.5" rx="1.7"/>
  </g>
}
