// A daughter at the skill that she's gifted in, with a scrap of leaf.
import ../rules/family { Bird }
import ../rules/skills { Skill }
import ./birds { Pose, Tailorbird }
import ./cradle { Thread }
import ./point { Point }
import ./pouch { sagging }

pub view AtHerGift(bird: Bird, gift: Skill) {
  <svg class="at-her-gift leaf-turmeric" viewBox="-24 -48 130 96" aria-hidden="true">
    match gift {
      :piercing => <Piercing bird={bird}/>
      :threading => <Threading bird={bird}/>
      :tightening => <Tightening bird={bird}/>
    }
  </svg>
}

// She strikes the third hole of a row, and chips fly.
view Piercing(bird: Bird) {
  <Scrap holes={[Point(5.0, -20.0), Point(7.0, -6.0), Point(7.0, 8.0)]}/>
  <path class="chips" d="M19,14l5,5 M15,18l2,7 M18,-3l4,-6"/>
  <Tailorbird pose={Pose { beak: Point(7.0, 8.0), tilt: -14.0, is_flying: false }} bird={bird}/>
}

// She flies up with a long strand, which she has just drawn through a hole.
view Threading(bird: Bird) {
  (hole, beak) = (Point(4.0, 14.0), Point(25.0, -11.0))

  <Scrap holes={[hole]}/>
  <Thread fiber={:grass} path="M{beak.svg()} C6,-6 38,28 {hole.svg()} C-14,8 -8,44 18,36T50,40"/>
  <Tailorbird pose={Pose { beak }} bird={bird}/>
}

// She leans back on a taut strand, below two stitches that she has already drawn snug.
view Tightening(bird: Bird) {
  rows = [-18.0, -6.0, 6.0]
  beak = Point(28.0, -12.0)

  <Scrap holes={rows.flat_map(y => [Point(-13.0, y), Point(5.0, y)])}/>
  for at, y in rows key at {
    <Thread fiber={:cotton} path={sagging(Point(-13.0, y), Point(5.0, y), 0.0)}/>
  }
  <Thread fiber={:cotton} path={sagging(Point(5.0, 6.0), beak, 0.0)}/>
  <Tailorbird pose={Pose { beak, tilt: 24.0, is_flying: false }} bird={bird}/>
}

view Scrap(holes: [Point]) {
  <path class="scrap" d="M-4,-40C20,-28 20,16 -4,40C-28,16 -28,-28 -4,-40Z"/>
  <path class="veins" d="M-4,-40V38 M-17,-11l13,-11l13,11 M-18,5l14,-11l14,11 M-14,20l10,-9l10,9"/>
  for at, hole in holes key at { <circle class="hole" cx={hole.x} cy={hole.y} r="2.2"/> }
}
