// A leaf with its holes and stitches, as it's drawn in the garden and in the sampler.
import ../rules/materials { Fiber, Leaf }
import ../rules/seam { Seam, Stitch }
import ./pouch { Pouch }

table vein_slope(leaf: Leaf) -> F64 {
  :teak     => 16.0
  :almond   => 23.0
  :turmeric => 36.0
}

// The children are drawn inside the pouch.
pub view Cradle(seam: Seam, leaf: Leaf, pouch: Pouch, children: view() = view() {}) {
  <g class="cradle leaf-{leaf.name}">
    for mirror in [-1, 1] {
      <g transform="scale({mirror} 1)">
        <path class="back" d={pouch.back_path()}/>
        <path class="veins" d="M0,-68V108 M0,-52q12,4 23,13 M0,-38q15,5 29,17 M0,-24q14,5 26,17"/>
      </g>
    }
    children()
    for mirror in [-1, 1] {
      <g transform="scale({mirror} 1)">
        <path class="flap" d={pouch.flap_path()}/>
        <path class="veins" d={pouch.veins_path(vein_slope(leaf))}/>
        <path class={if mirror < 0 { "sheen" } else { "shade" }} d={pouch.shade_path()}/>
      </g>
    }
    <Stitching seam={seam} pouch={pouch}/>
  </g>
}

view Stitching(seam: Seam, pouch: Pouch) {
  for at, hole in seam.holes key at {
    center = pouch.place(hole.spot)
    if hole.is_torn { <path class="tear" d={pouch.tear_path(hole.spot)}/> }
    <circle class="hole" cx={center.x.to_fixed(1)} cy={center.y.to_fixed(1)} r="1.7"/>
  }
  for at, pass in seam.loose_ends key at {
    <g class="loose-end">
      <Thread fiber={pass.strand.fiber} path={pouch.loose_end_path(seam, pass)}/>
    </g>
  }
  for at, stitch in seam.stitches key at {
    <g class="stitch {stitch.state.name}">
      <Thread fiber={stitch.pass.strand.fiber} path={pouch.stitch_path(seam, stitch)}/>
    </g>
  }
}

pub view Thread(fiber: Fiber, path: Str) {
  <g class="thread fiber-{fiber.name}">
    <path class="outline" d={path}/>
    <path class="core" d={path}/>
    <path class="twist" d={path}/>
  </g>
}
