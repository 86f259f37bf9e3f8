import ../rules/materials { Leaf }
import ../rules/seam { Seam }
import ../rules/strength

pub view Figures(seam: Seam, leaf: Leaf) {
  <dl class="figures">
    <div><dt>"Holes"</dt><dd>"{seam.holes.size}"</dd></div>
    <div><dt>"Stitches holding"</dt><dd>"{seam.holding()}"</dd></div>
    <div><dt>"It can hold"</dt><dd>"{strength.capacity(seam, leaf)} g"</dd></div>
  </dl>
}
