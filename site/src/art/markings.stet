// What a close-up draws over a cradle, to explain it.
import ../rules/gaps { Gap }
import ../rules/seam { Seam, Side }
import ./point { Point }
import ./pouch { Pouch }

const tag_radius = 4.2
const tag_spacing = 9.0
const tag_column = 32.0
const lowest_tag = 114.0

// A stitch's number, where it's written, and the point on the stitch that it's tied to.
data Tag { key number: Int, center: Point, target: Point }

// The tags go down both sides of the seam by turns, each as level with its stitch as room allows.
fn tags_of(seam: Seam, pouch: Pouch) -> List<Tag> {
  from_the_top = List
    .filled_by(seam.stitches.size, at => at)
    .sorted_by(at => pouch.stitch_point(seam, seam.stitches[at], :left).y.to_int_clamped())
  var tags = List<Tag>()
  for first, side in Side.all {
    x = if side == :left { -tag_column } else { tag_column }
    var column = List<Tag>()
    for place in first..from_the_top.size by 2 {
      at = from_the_top[place]
      target = pouch.stitch_point(seam, seam.stitches[at], side)
      column.push(Tag { number: at + 1, center: Point(x, target.y), target })
    }

    column.sort_by(tag => tag.target.y.to_int_clamped())
    spread(edit column)
    tags.append(column)
  }

  tags.sorted_by(tag => tag.number)
}

// Moves each tag clear of the one above, while leaving room for those below.
fn spread(edit column: List<Tag>) {
  for at in 0..column.size {
    level = column[at].center.y
    clear = if at == 0 { level } else { max(level, column[at - 1].center.y + tag_spacing) }
    column[at].center.y = min(clear, lowest_tag - tag_spacing * F64(column.size - 1 - at))
  }
}

pub view StitchNumbers(seam: Seam, pouch: Pouch) {
  for tag in tags_of(seam, pouch) {
    <g class="stitch-number">
      <path d="M{tag.center.svg()} L{tag.target.svg()}"/>
      <circle class="pin" transform="translate({tag.target.svg()})" r="1"/>
      <g transform="translate({tag.center.svg()})">
        <circle r={tag_radius}/>
        <text y="1.9">"{tag.number}"</text>
      </g>
    </g>
  }
}

// A band over the open stretch, with its length on a rule beside the leaf.
pub view GapMark(gap: Gap) {
  (top, bottom) = (F64(gap.top) / 2.0, F64(gap.bottom) / 2.0)

  <g class="gap">
    <rect x="-11" y={top} width="22" height={bottom - top} rx="2"/>
    <path class="guides" d="M11,{top}H49M11,{bottom}H49"/>
    <path d="M49,{top}h6m-3,0V{bottom}m-3,0h6"/>
    <text transform="translate(57 {(top + bottom) / 2.0}) rotate(90)">{gap.label()}</text>
  </g>
}
