// The two edges of a leaf, with the holes and stitches in them. Lengths are in millimeters.
import json { Json }
import ./materials { Strand }
import ./sketch { sketch_of }

pub const seam_length = 84

// How far apart the edges hang before they're sewn. Tightening only ever brings them closer, so a
// strand that spans the open leaf spans it from then on.
pub const open_gap = 16

pub type Side = left | right
pub Side is Json

// A place on the leaf, `inset` from one edge and `depth` below the rim.
pub data Spot is Json { side: Side, inset: u8, depth: u8 }

// A hole that has torn through to the edge can't hold anything.
pub data Hole is Json { spot: Spot, is_torn: Bool = false }

// A strand, and the positions in the seam's list of the two holes that it's meant to join.
pub data Pass is Json { strand: Strand, left: Size, right: Size }

pub table State | label: Str | is_holding: Bool {
  slack         | "slack"    | true
  snug          | "snug"     | true
  snapped       | "snapped"  | false
  torn          | "torn out" | false
}

pub State is Json

pub data Stitch is Json { pass: Pass, state: State }

pub type Damage = snap(stitch: Size) | tear(hole: Size)
pub Damage is Json

pub type Seam {
  pub readonly holes: List<Hole> = [],
  pub readonly stitches: List<Stitch> = [],
  // These strands never got to their second hole, so they aren't stitches and hold nothing.
  pub readonly loose_ends: List<Pass> = [],
}
  // Every stitch joins two real holes, one in each edge, with a strand long enough to span them.
  claim every stitch in @stitches { spans(@holes, stitch.pass) }
  // No stitch goes on holding by a hole that has torn.
  claim every stitch in @stitches {
    if stitch.state.is_holding { is_anchored(@holes, stitch.pass) }
  }
  // A loose end was meant for two real holes as well, and hangs from the first.
  claim every pass in @loose_ends { has_ends(@holes, pass) }

pub Seam is Json

pub fn Seam.new() -> Seam { Seam {} }

// The square of the distance between spots on opposite edges, which keeps it a whole number.
pub fn span_squared(left: Spot, right: Spot) -> Int {
  across = Int(left.inset) + open_gap + Int(right.inset)
  down = Int(left.depth) - Int(right.depth)
  across * across + down * down
}

fn has_ends(holes: [Hole], pass: Pass) -> Bool {
  if pass.left >= holes.size or pass.right >= holes.size { return false }
  holes[pass.left].spot.side == :left and holes[pass.right].spot.side == :right
}

fn spans(holes: [Hole], pass: Pass) -> Bool {
  if pass.left >= holes.size or pass.right >= holes.size { return false }
  (left, right) = (holes[pass.left].spot, holes[pass.right].spot)
  length = Int(pass.strand.length)
  left.side == :left and right.side == :right and length * length >= span_squared(left, right)
}

fn is_anchored(holes: [Hole], pass: Pass) -> Bool {
  if pass.left >= holes.size or pass.right >= holes.size { return false }
  not holes[pass.left].is_torn and not holes[pass.right].is_torn
}

// This spells the rule out without the helpers above, so that a slip in one of them can't hide.
pub proof fn no_stitch_is_stretched(seam: Seam, at: Size) {
  require at < seam.stitches.size

  spec pass = seam.stitches[at].pass
  claim pass.left != pass.right and pass.left < seam.holes.size and pass.right < seam.holes.size
  spec left = seam.holes[pass.left].spot
  spec right = seam.holes[pass.right].spot
  spec across = Int(left.inset) + open_gap + Int(right.inset)
  spec down = Int(left.depth) - Int(right.depth)
  claim left.side != right.side
  claim Int(pass.strand.length) * Int(pass.strand.length) >= across * across + down * down
}

pub fn Seam.has_holes_for(self, pass: Pass) -> Bool { has_ends(@holes, pass) }

pub fn Seam.can_suffer(self, damage: Damage) -> Bool {
  match damage {
    :snap(stitch) => stitch < @stitches.size
    :tear(hole) => hole < @holes.size
  }
}

pub fn Seam.can_join(self, pass: Pass) -> Bool { spans(@holes, pass) and is_anchored(@holes, pass) }

pub fn Seam.pierce(edit self, spot: Spot) {
  claim @holes == old @holes + [Hole { spot }] and @stitches == old @stitches

  @holes.push(Hole { spot })
}

// Makes a slack stitch if the strand can join its holes, and otherwise leaves it hanging.
pub fn Seam.thread(edit self, pass: Pass) {
  proved require @has_holes_for(pass)
  claim if (old self).can_join(pass) {
    @stitches == old @stitches + [Stitch { pass, state: :slack }]
  } else {
    @stitches == old @stitches
  }

  if @can_join(pass) { @stitches.push(Stitch { pass, state: :slack }) } else { @leave_loose(pass) }
}

pub fn Seam.leave_loose(edit self, pass: Pass) {
  proved require @has_holes_for(pass)

  @loose_ends.push(pass)
}

pub fn Seam.tighten(edit self, stitch: Size) {
  if @stitches.get(stitch)?.state == State.slack { @stitches[stitch].state = :snug }
}

pub fn Seam.suffer(edit self, damage: Damage) {
  claim sketch_of(self) == sketch_of(old self).after_damage(damage)

  match damage {
    :snap(stitch) => if stitch < @stitches.size { @stitches[stitch].state = :snapped }
    :tear(hole) => if hole < @holes.size {
      @stitches = @stitches.map(stitch => stitch.after_tear(hole))
      @holes[hole].is_torn = true
    }
  }
}

fn Stitch.after_tear(self, hole: Size) -> Stitch {
  is_lost = @state.is_holding and (@pass.left == hole or @pass.right == hole)
  Stitch { pass: @pass, state: if is_lost { :torn } else { @state } }
}

pub fn Seam.holding(self) -> Int { @stitches.count(stitch => stitch.state.is_holding) }

// The distance between the holes of a pass, on the open leaf, rounded up.
pub fn Seam.span(self, pass: Pass) -> Int {
  F64(span_squared(@holes[pass.left].spot, @holes[pass.right].spot)).sqrt().ceil().to_int_clamped()
}

// How far below the rim a stitch crosses from one edge to the other. That's halfway between its
// holes, so it takes half millimeters to be exact.
pub fn Seam.crossing_in_half_mm(self, stitch: Stitch) -> Int {
  Int(@holes[stitch.pass.left].spot.depth) + @holes[stitch.pass.right].spot.depth
}

// The same depth, rounded down.
pub fn Seam.crossing_in_mm(self, stitch: Stitch) -> Int { @crossing_in_half_mm(stitch) / 2 }

// A stitch crosses halfway between its holes, exactly by one measure and to the millimeter by the
// other.
pub proof fn crossing_is_halfway(seam: Seam, at: Size) {
  require at < seam.stitches.size

  spec stitch = seam.stitches[at]
  spec both_depths =
    Int(seam.holes[stitch.pass.left].spot.depth) + seam.holes[stitch.pass.right].spot.depth
  claim seam.crossing_in_half_mm(stitch) == both_depths
  claim both_depths - 1 <= 2 * seam.crossing_in_mm(stitch) <= both_depths
}
