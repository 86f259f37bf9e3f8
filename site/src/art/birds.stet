// A tailorbird, which is drawn from the tip of its beak.
import ../rules/family { Bird }
import ./point { Point, mix }

// `beak` is where the tip of her beak is. She faces left at 1 and right at -1, and turns through
// the numbers between. A positive `tilt` raises her beak, in degrees.
pub data Pose { beak: Point, facing: F64 = 1.0, tilt: F64 = 0.0, is_flying: Bool = true }

pub fn Pose.toward(self, other: Pose, share: F64) -> Pose {
  Pose {
    beak: @beak.toward(other.beak, share),
    facing: mix(@facing, other.facing, share),
    tilt: mix(@tilt, other.tilt, share),
    is_flying: @is_flying or other.beak != @beak,
  }
}

// A fledgling is no `bird` of the four, and has no ring.
pub view Tailorbird(pose: Pose, bird: Bird? = none) {
  <g
    class="bird"
    class.flying={pose.is_flying}
    transform="translate({pose.beak.svg()}) scale({pose.facing.to_fixed(2)} 1) rotate({pose.tilt.to_fixed(1)})"
  >
    <path class="legs" d="M33,24l2,6l-4,7m-3,1l3,-1l3,1 M40,24l3,6l-3,7m-3,1l3,-1l3,1"/>
    <path class="tucked-legs" d="M33,24l3,6l9,3l3,2 M40,23l3,4l8,2l3,2"/>
    if bird is some(wearer) {
      <rect class="ring ring-{wearer.name}" x="-2.3" y="-2" width="4.6" height="4" rx="1"/>
    }
    <g class="tail">
      <path fill="#5d6f2c" d="M47,10Q58,-6 71,-25q4,-1 3,3Q66,-1 54,16Z"/>
      <path fill="#7f9339" d="M45,9Q54,-10 64,-31q4,-2 4,2Q63,-5 53,14Z"/>
    </g>
    <path
      fill="#fbf3dc"
      d="M11,-1C12,-13 28,-14 32,-3C41,-1 50,4 55,10C55,22 43,29 32,27C19,24 15,13 11,2Z"
    />
    <path fill="#e7d8b4" d="M55,10C55,22 43,29 32,27Q24,25 20,19Q40,28 55,10Z"/>
    <path fill="#98ad45" d="M29,-8Q31,-6 32,-3C41,-1 50,4 55,10Q53,16 46,16L27,8Q24,0 29,-8Z"/>
    <path fill="#c85a2e" d="M11,-1C12,-12 25,-14 30,-7Q27,-3 22,-4Q16,-5 11,-1Z"/>
    <path fill="#5b5348" opacity=".55" d="M17,9q4,1 7,4q-4,0 -7,-4Z"/>
    <g class="wing">
      <path fill="#728832" d="M28,7C34,1 48,7 57,18C44,22 27,19 28,7Z"/>
      <path class="quills" d="M36,10Q45,12 53,17 M34,14Q42,17 49,18"/>
    </g>
    <path fill="#5a4636" d="M0,0Q6,-2.4 12,-2.2L13,0.4Z"/>
    <path fill="#d6a582" d="M0,0L13,0.4L11.5,2.2Q6,0.8 0,0Z"/>
    <g class="eye">
      <circle cx="19" cy="-2" r="2.5" fill="#dd9c4a"/>
      <circle cx="19" cy="-2" r="1.8" fill="#1f1710"/>
      <circle cx="18.3" cy="-2.7" r="0.6" fill="white"/>
    </g>
  </g>
}

pub view BirdPortrait(bird: Bird) {
  <svg class="portrait" viewBox="-2 -35 80 76" aria-hidden="true">
    <Tailorbird pose={Pose { beak: Point(0.0, 0.0), is_flying: false }} bird={bird}/>
  </svg>
}
