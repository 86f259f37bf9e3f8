// The order in which the bird goes about a nest.
import ./beak { Beak, ideal_spot, row_count, stays_on_the_leaf }
import ./choices { Offer, is_visited_by, pecks_in, times_fetched, would_sew }
import ./family { Bird }
import ./materials { Fiber, Strand }
import ./mending { has_only_rungs, is_nearest, is_worn_from }
import ./moves { Move }
import ./record { Record }
import ./seam { Pass, Seam, Side, Stitch }
import ./sketch { are_possible, sewn, sketch_of }
import ./skills { Skills }
import ./visit { Visit }

// The moves that have been made on a fresh leaf, and the seam that they've made of it.
pub type Work {
  pub readonly seam: Seam = Seam(),
  pub readonly moves: List<Move> = [],
  pub readonly visit: Visit? = none,
}
  claim are_possible(@moves) and sketch_of(@seam) == sewn(@moves)
  claim if @visit is some(visit) { visit.fits(@moves) and not @seam.stitches.is_empty() }

pub fn Work.new() -> Work { Work {} }

pub fn Work.make(edit self, move: Move) {
  proved require sketch_of(@seam).allows(move)
  proved require @visit is none or move is not :tug(0, _)
  claim @moves == old @moves + [move] and @visit == old @visit
  claim sketch_of(@seam) == sketch_of(old @seam).after_move(move)

  move.apply(edit @seam)
  @moves.push(move)
}

// The mother sews the first stitch. She doesn't slip, and pulls it snug with one tug.
pub fn Work.demonstrate(edit self, mother: Bird, pass: Pass) {
  proved require @moves.all(move => move is :pierce(_) | :miss_leaf(_)) and @seam.can_join(pass)
  proved require @visit is none and @seam.stitches.is_empty()
  claim @moves == old @moves + [:thread(pass), :tug(0, :just_right)]
  claim @visit == Visit { mother, at: old @moves.size }
  claim @seam.holes == old @seam.holes and @seam.stitches == [Stitch { pass, state: :snug }]

  at = @moves.size
  @make(:thread(pass))
  @make(:tug(0, :just_right))
  @visit = Visit { mother, at }
}

// A mother who's ready to visit, with the record that she retired with and the tray's bundles.
pub data Mother { bird: Bird, record: Record, bundles: List<Fiber> }

// The stitch that she'd sew at the tip. She measures by eye, as every master can.
fn Mother.choose_pass(self, seam: Seam, strands: [Strand]) -> Pass? {
  claim would_sew(self, strands, sketch_of(seam), result)

  left = try nearest_hole(seam, :left, row_count - 1)
  right = try nearest_hole(seam, :right, row_count - 1)
  likely = strands.filter(
    strand => @bundles.has(strand.fiber) and seam.can_join(Pass { strand, left, right })
  )
  Pass { strand: try @record.choose_strand(likely), left, right }
}

type Tailor {
  beak: Beak,
  record: Record,
  strands: List<Strand>,
  work: Work = Work {},
  offer: ProofOnly<Offer>,
}
  claim identical(@offer.record, @record) and @offer.can_measure == @beak.skills.has(:measuring)
  claim @offer.accounts_for(@work.moves, @work.visit)
  claim stays_on_the_leaf(@work.moves)
  // Each strand is either still on the tray or has been fetched.
  claim every strand: Strand {
    @strands.count_of(strand) + times_fetched(@work.moves, strand)
      == @offer.strands.count_of(strand)
  }
  claim every method { identical(@offer, old @offer) }
  claim every method except [watch] { @work.visit == old @work.visit }
  claim every method except [pierce] { pecks_in(@work.moves) == pecks_in(old @work.moves) }
  claim every method { (old @work.moves).is_prefix_of(@work.moves) }

// She pierces both edges, and then joins them straight across, from the tip upward. Her knacks add
// more passes. If her mother sews the rung at the tip, she finds it done and goes on to the next.
pub fn sew(take beak: Beak, record: Record, strands: [Strand], mother: Mother?) -> Work {
  spec offer = Offer { strands, record, can_measure: (old beak).skills.has(:measuring) }
  claim offer.accounts_for(result.moves, result.visit)
  claim is_visited_by(mother, strands, result.moves, result.visit)
  claim stays_on_the_leaf(result.moves)
  claim result.seam.holding() <= stitches_planned((old beak).skills)
  claim every strand: Strand {
    times_fetched(result.moves, strand) <= strands.count_of(strand)
  }

  skills = copy beak.skills
  var tailor = Tailor { offer: proof_only(offer), beak, record, strands }
  for side in Side.all {
    for row in 0..row_count { tailor.pierce(side, row) }
  }

  if mother is some(visitor) { tailor.watch(visitor) }
  tailor.sew_rungs()
  if skills.has(:mending) { tailor.sew_rungs() }
  proof mending.rungs_are_no_more_than_rows(tailor.work.seam)
  spec diagonals = if skills.has(:cross_stitch) { 2 } else if skills.has(:zigzag) { 1 } else { 0 }
  for row in 1..row_count {
    invariant tailor.work.seam.holding() <= row_count + diagonals * (row - 1)

    if skills.has(:zigzag) { tailor.join(row - 1, row) }
    if skills.has(:cross_stitch) { tailor.join(row, row - 1) }
  }

  tailor.work
}

// At most, she plans a rung in each row, and a cross between each row and the next.
pub const most_stitches_planned = row_count + 2 * (row_count - 1)

// How many stitches she would make if nothing went wrong.
pub fn stitches_planned(skills: Skills) -> Int {
  claim result <= most_stitches_planned

  diagonals = if skills.has(:cross_stitch) { 2 } else if skills.has(:zigzag) { 1 } else { 0 }
  row_count + diagonals * (row_count - 1)
}

fn Tailor.pierce(edit self, side: Side, row: Int) {
  proved require 0 <= row < row_count
  proved require @work.visit is none
  claim @work.seam.stitches == old @work.seam.stitches
  claim every move in @work.moves[old @work.moves.size..] { move is :pierce(_) | :miss_leaf(_) }

  peck = @beak.peck(side, row)
  @work.make(peck)
  if peck is :miss_leaf(_) and @beak.skills.has(:second_peck) { @work.make(@beak.peck(side, row)) }
}

fn Tailor.watch(edit self, mother: Mother) {
  proved require @work.moves.all(move => move is :pierce(_) | :miss_leaf(_))
  proved require @work.visit is none and @work.seam.stitches.is_empty()
  claim is_visited_by(mother, old @strands, @work.moves, @work.visit)
  claim has_only_rungs(@work.seam)

  pass = mother.choose_pass(@work.seam, @strands) else return
  _ = @strands.remove(@strands.find(pass.strand) else panic("she chose a strand that isn't there"))
  @work.demonstrate(mother.bird, pass)
}

fn Tailor.sew_rungs(edit self) {
  proved require has_only_rungs(@work.seam)
  claim has_only_rungs(@work.seam)

  for row in reverse 0..row_count { @join(row, row) }
}

// Where a hole is missing she makes do with the nearest, which is why early stitches are crooked.
fn Tailor.join(edit self, left_row: Int, right_row: Int) {
  proved require 0 <= left_row < row_count and 0 <= right_row < row_count
  claim @work.seam.holding() <= old @work.seam.holding() + 1
  claim if left_row == right_row and has_only_rungs(old @work.seam) { has_only_rungs(@work.seam) }

  left = nearest_hole(@work.seam, :left, left_row) else return
  right = nearest_hole(@work.seam, :right, right_row) else return
  if are_joined(@work.seam, left, right) { return }

  strand = @choose_strand(left, right) else return
  _ = @strands.remove(@strands.find(strand) else panic("she chose a strand that isn't there"))
  stitch = @work.seam.stitches.size
  @work.make(@beak.thread(Pass { strand, left, right }))
  spec threaded = @work.seam
  if @work.seam.stitches.size > stitch { @tighten(stitch) }
  proof mending.wear_adds_no_stitch(threaded, @work.seam)
  prove if has_only_rungs(threaded) { has_only_rungs(@work.seam) } by {
    mending.wear_keeps_rungs(threaded, @work.seam)
  }
}

fn Tailor.choose_strand(self, left: Size, right: Size) -> Strand? {
  claim if result is some(strand) {
    @strands.has(strand) and @offer.is_first_choice(@work.moves, Pass { strand, left, right })
  }

  can_measure = @beak.skills.has(:measuring)
  likely =
    @strands.filter(strand => not can_measure or @work.seam.can_join(Pass { strand, left, right }))
  @record.choose_strand(likely)
}

fn Tailor.tighten(edit self, stitch: Size) {
  proved require stitch < @work.seam.stitches.size and (@work.visit is none or stitch > 0)
  claim is_worn_from(old @work.seam, @work.seam)

  tug = @beak.tug(@work.seam, stitch)
  @work.make(tug)
  if tug is :tug(_, :too_weak) and @beak.skills.has(:second_tug) {
    again = @beak.tug(@work.seam, stitch)
    @work.make(again)
  }
}

fn nearest_hole(seam: Seam, side: Side, row: Int) -> Size? {
  proved require 0 <= row < row_count
  claim if result is some(at) { is_nearest(seam.holes, side, row, at) }
  claim if result is none {
    every hole in seam.holes { hole.spot.side != side or hole.is_torn }
  }

  var usable = List<Size>()
  for at, hole in seam.holes {
    invariant every earlier in 0..at {
      usable.has(earlier) or seam.holes[earlier].spot.side != side or seam.holes[earlier].is_torn
    }

    invariant every it in usable {
      it < at and seam.holes[it].spot.side == side and not seam.holes[it].is_torn
    }

    invariant every later in 0..usable.size {
      every earlier in 0..later { usable[earlier] < usable[later] }
    }

    if hole.spot.side == side and not hole.is_torn { usable.push(at) }
  }

  depth = Int(ideal_spot(side, row).depth)
  usable.min_by(at => (depth - seam.holes[at].spot.depth).abs())
}

fn are_joined(seam: Seam, left: Size, right: Size) -> Bool {
  seam.stitches.any(
    stitch => stitch.state.is_holding and stitch.pass.left == left and stitch.pass.right == right
  )
}
