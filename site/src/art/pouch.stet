// The shape of a leaf that's curled into a pouch. It's measured in millimeters, from the top of the
// seam, and only its right half is described, since the left is a mirror image.
import ../rules/seam { Pass, Seam, Side, Spot, Stitch, open_gap, seam_length }
import ./point { Point, ease, mix, polygon }

const stalk_depth = -68.0
const shoulder_depth = -20.0
const tip_depth = 112.0
const outline_steps = 56
const snug_sag = -1.0
const slack_sag = 13.0

// How far each edge is from the middle, at each millimeter down the seam.
pub type Pouch { half_gaps: List<F64> }

pub fn Pouch.new(seam: Seam) -> Pouch {
  Pouch {
    half_gaps: List.filled_by(
      seam_length + 1,
      depth => F64(open_gap) / 2.0 * openness(seam, depth),
    ),
  }
}

// Each stitch that holds draws in the edges near it, and a snug one draws them furthest.
fn openness(seam: Seam, depth: Int) -> F64 {
  var open = 1.0
  for stitch in seam.stitches {
    if not stitch.state.is_holding { continue }
    pull = if stitch.state == :snug { 0.9 } else { 0.25 }
    distance = F64(depth - seam.crossing_in_mm(stitch)) / 15.0
    open *= 1.0 - pull * (-distance * distance).exp()
  }

  open
}

pub fn Pouch.toward(self, other: Pouch, share: F64) -> Pouch {
  Pouch {
    half_gaps: List.filled_by(
      @half_gaps.size,
      at => mix(@half_gaps[at], other.half_gaps[at], share),
    ),
  }
}

pub fn Pouch.place(self, spot: Spot) -> Point {
  x = @edge(F64(spot.depth)).x + F64(spot.inset)
  Point(if spot.side == :left { -x } else { x }, F64(spot.depth))
}

// Where the two holes of a pass are.
pub fn Pouch.ends(self, seam: Seam, pass: Pass) -> (Point, Point) {
  (@place(seam.holes[pass.left].spot), @place(seam.holes[pass.right].spot))
}

// The edge that's sewn. Below the seam it runs in to the tip.
fn Pouch.edge(self, depth: F64) -> Point {
  half_gap = @half_gaps[depth.to_int_clamped(0, seam_length)]
  Point(half_gap * (1.0 - ease(depth, F64(seam_length), tip_depth)), depth)
}

// The side of the pouch, where the leaf curls round to the back.
fn Pouch.fold(self, depth: F64) -> Point {
  down = (depth - shoulder_depth) / (tip_depth - shoulder_depth)
  belly = (1.0 - down.pow(3.6)) * (0.92 + 0.4 * down * (1.0 - down))
  drip_tip = 1.0 - 0.65 * ease(down, 0.8, 1.0)
  Point((37.0 + @half_gaps.sum() / F64(@half_gaps.size)) * belly * drip_tip, depth)
}

fn trace_down(from: F64, to: F64, point_at: fn(F64) -> Point) -> List<Point> {
  List.filled_by(outline_steps + 1, step => point_at(mix(from, to, F64(step) / F64(outline_steps))))
}

fn Pouch.side(self) -> List<Point> { trace_down(shoulder_depth, tip_depth, depth => @fold(depth)) }

fn through(points: [Point]) -> Text { points.map(point => point.svg()).join(" ") }

pub fn Pouch.back_path(self) -> Text {
  shoulder = @fold(shoulder_depth)
  "M0,{stalk_depth} C8,-56 {shoulder.plus(-3.0, -30.0).svg()} {shoulder.svg()} L{through(@side())}Z"
}

pub fn Pouch.flap_path(self) -> Text {
  (rim, shoulder) = (@edge(0.0), @fold(shoulder_depth))
  outline = @side() + trace_down(tip_depth, 0.0, depth => @edge(depth))
  "M{rim.svg()} Q{shoulder.plus(-5.0, 16.0).svg()} {shoulder.svg()} L{through(outline)}Z"
}

// The band of shade that makes the pouch look round.
pub fn Pouch.shade_path(self) -> Text {
  inner = @side()
    .map(point => Point(point.x * (1.0 - 0.2 * ease(point.y, shoulder_depth, 15.0)), point.y))
  polygon(@side() + inner.reversed())
}

// Each vein drops by `slope` on its way from the fold to the edge.
pub fn Pouch.veins_path(self, slope: F64) -> Text {
  var path = ""
  for start in -10..80 by 13 {
    (from, to) = (@fold(F64(start)), @edge(F64(start) + slope))
    path += "M{from.svg()} Q{from.toward(to, 0.4).plus(2.0, 6.0).svg()} {to.svg()}"
  }

  path
}

pub fn Pouch.stitch_path(self, seam: Seam, stitch: Stitch) -> Text {
  (left, right) = @ends(seam, stitch.pass)
  match stitch.state {
    :snug => sagging(left, right, snug_sag)
    :slack => sagging(left, right, slack_sag)
    :snapped => dangling(left, 9.0) + dangling(right, 6.0)
    :torn => dangling(if seam.holes[stitch.pass.left].is_torn { right } else { left }, 20.0)
  }
}

// A point on a stitch's thread, toward this side if it can be. It's clear of the holes and of the
// middle, since other stitches may share those.
pub fn Pouch.stitch_point(self, seam: Seam, stitch: Stitch, side: Side) -> Point {
  (left, right) = @ends(seam, stitch.pass)
  (near, far) = if side == :left { (left, right) } else { (right, left) }
  match stitch.state {
    :snug => near.toward(far, 0.25).plus(0.0, snug_sag * 0.375)
    :slack => near.toward(far, 0.25).plus(0.0, slack_sag * 0.375)
    :snapped => near.plus(0.0, 5.0)
    :torn => (if seam.holes[stitch.pass.left].is_torn { right } else { left }).plus(0.0, 10.0)
  }
}

pub fn Pouch.loose_end_path(self, seam: Seam, pass: Pass) -> Text {
  dangling(@ends(seam, pass).0, F64(pass.strand.length) / 2.0)
}

// A ragged split from a hole to the edge.
pub fn Pouch.tear_path(self, spot: Spot) -> Text {
  (hole, edge) = (@place(spot), @place(Spot { ..spot, inset: 0 }))
  middle = hole.toward(edge, 0.5)
  polygon([
    hole.plus(0.0, -1.0), middle.plus(0.0, -0.3), edge.plus(0.0, -3.0), edge.plus(0.0, 2.0),
    middle.plus(0.0, 2.4), hole.plus(0.0, 1.0),
  ])
}

pub fn sagging(from: Point, to: Point, sag: F64) -> Text {
  "M{from.svg()} Q{from.toward(to, 0.5).plus(0.0, sag).svg()} {to.svg()}"
}

pub fn dangling(from: Point, length: F64) -> Text {
  curl = length / 3.0 * -from.x.sign()
  "M{from.svg()} c{Point(curl * 1.4, length * 0.2).svg()} {Point(-curl, length * 0.6).svg()} {Point(curl * 0.3, length).svg()}"
}
