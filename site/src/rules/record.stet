// The bird's own record of which materials have held, and the choices that she makes from it.
// Nothing here knows how strong a material really is.
import ./materials { Fiber, Leaf, Strand }
import ./nest { Nest }
import ./seam { Pass, Stitch }

pub type Material = fiber(Fiber) | leaf(Leaf)

pub fn Material.label(self) -> Text {
  match self {
    :fiber(fiber) => fiber.label
    :leaf(leaf) => leaf.label
  }
}

pub data Tally { held: Int = 0, tried: Int = 0 } where 0 <= held <= tried

spec fn percent_held(tally: Tally) -> Int {
  claim 0 <= result <= 100

  if tally.tried == 0 { 100 } else { tally.held * 100 / tally.tried }
}

pub type Record { tallies: Map<Material, Tally> = Map() }

pub fn Record.new() -> Record { Record {} }

pub fn Record.tally(self, material: Material) -> Tally { @tallies.get(material) else Tally {} }

// The percentage of her tries that held. She has every faith in whatever she hasn't tried.
pub fn Record.trust(self, material: Material) -> Int {
  claim result == percent_held(@tally(material))

  tally = @tally(material)
  if tally.tried == 0 { 100 } else { tally.held * 100 / tally.tried }
}

pub fn Record.note(edit self, material: Material, has_held: Bool) {
  claim @tally(material).tried == old @tally(material).tried + 1
  claim @tally(material).held == old @tally(material).held + (if has_held { 1 } else { 0 })
  claim every other: Material { other == material or @tally(other) == old @tally(other) }

  was = @tally(material)
  @tallies[material] = Tally {
    held: was.held + (if has_held { 1 } else { 0 }),
    tried: was.tried + 1,
  }
}

spec fn is_try_of(material: Material, leaf: Leaf, pass: Pass) -> Bool {
  material == :fiber(pass.strand.fiber) or material == :leaf(leaf)
}

// If her mother came, the first stitch isn't hers.
spec fn her_stitches(nest: Nest) -> [Stitch] {
  stitches = nest.remains.stitches
  if nest.visit is none or stitches.is_empty() { stitches } else { stitches[1..] }
}

// How many of her strands in a nest were tries of a material, and how many of those held.
pub spec fn tries(material: Material, nest: Nest) -> Int {
  her_stitches(nest).count(stitch => is_try_of(material, nest.leaf, stitch.pass))
    + nest.remains.loose_ends.count(pass => is_try_of(material, nest.leaf, pass))
}

pub spec fn successes(material: Material, nest: Nest) -> Int {
  her_stitches(nest)
    .count(stitch => is_try_of(material, nest.leaf, stitch.pass) and stitch.state is :slack | :snug)
}

// Every strand that she carried to the leaf is a try, for its fiber and for the leaf. It's a
// success if it was still holding when she left the nest.
pub fn Record.remember(edit self, nest: Nest) {
  claim every material: Material {
    @tally(material).tried == old @tally(material).tried + tries(material, nest)
      and @tally(material).held == old @tally(material).held + successes(material, nest)
  }

  stitches = nest.own_stitches()
  prove stitches == her_stitches(nest)
  for stitch in stitches {
    @note(:fiber(stitch.pass.strand.fiber), stitch.state.is_holding)
    @note(:leaf(nest.leaf), stitch.state.is_holding)
  }

  for pass in nest.remains.loose_ends {
    @note(:fiber(pass.strand.fiber), false)
    @note(:leaf(nest.leaf), false)
  }
}

// Her order of preference, in which the lowest comes first. The showier material wins a tie.
pub fn Record.rank(self, material: Material) -> Int {
  plainness = match material {
    :fiber(fiber) => Int(fiber)
    :leaf(leaf) => Int(leaf)
  }

  (100 - @trust(material)) * 100 + plainness
}

// She trusts the first more than the second, or else as much, and it's at least as gaudy.
pub spec fn Record.prefers_leaf(self, first: Leaf, second: Leaf) -> Bool {
  (more, less) = (percent_held(@tally(:leaf(first))), percent_held(@tally(:leaf(second))))
  more > less or (more == less and Int(first) <= Int(second))
}

pub spec fn Record.prefers_fiber(self, first: Fiber, second: Fiber) -> Bool {
  (more, less) = (percent_held(@tally(:fiber(first))), percent_held(@tally(:fiber(second))))
  more > less or (more == less and Int(first) <= Int(second))
}

pub fn Record.choose_leaf(self, leaves: [Leaf]) -> Leaf? {
  claim (result is none) == leaves.is_empty()
  claim if result is some(chosen) {
    leaves.has(chosen) and every leaf in leaves { @prefers_leaf(chosen, leaf) }
  }

  leaves.min_by(leaf => @rank(:leaf(leaf)))
}

pub fn Record.choose_strand(self, strands: [Strand]) -> Strand? {
  claim (result is none) == strands.is_empty()
  claim if result is some(chosen) {
    strands.has(chosen) and every strand in strands { @prefers_fiber(chosen.fiber, strand.fiber) }
  }

  strands.min_by(strand => @rank(:fiber(strand.fiber)))
}

// She never takes a fiber that has always failed her while there's one that has never failed.
pub proof fn never_prefers_a_sure_failure(record: Record, strands: [Strand], at: Size) {
  require at < strands.size

  spec sure = record.tally(:fiber(strands[at].fiber))

  require sure.held == sure.tried

  claim if record.choose_strand(strands) is some(chosen) {
    record.tally(:fiber(chosen.fiber)).tried == 0 or record.tally(:fiber(chosen.fiber)).held > 0
  }
}
