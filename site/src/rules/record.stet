// The bird's own record of which materials have held, and the choices that she makes from it.
// Nothing here knows how strong a material really is.
import ./materials { Fiber, Leaf, Strand }
import ./seam { Seam }

pub type Material = fiber(Fiber) | leaf(Leaf)

pub fn Material.label(self) -> Text {
  match self {
    :fiber(fiber) => fiber.label
    :leaf(leaf) => leaf.label
  }
}

pub data Tally { held: Int = 0, tried: Int = 0 } where 0 <= held <= tried

pub type Record { tallies: Map<Material, Tally> = Map() }

pub fn Record.new() -> Record { Record {} }

pub fn Record.tally(self, material: Material) -> Tally { @tallies.get(material) else Tally {} }

// The percentage of her tries that held. She has every faith in whatever she hasn't tried.
pub fn Record.trust(self, material: Material) -> Int {
  tally = @tally(material)
  if tally.tried == 0 { 100 } else { tally.held * 100 / tally.tried }
}

pub fn Record.note(edit self, material: Material, has_held: Bool) {
  claim @tally(material).tried == old @tally(material).tried + 1
  claim @tally(material).held == old @tally(material).held + (if has_held { 1 } else { 0 })
  claim every other: Material { other == material or @tally(other) == old @tally(other) }

  was = @tally(material)
  @tallies[material] = Tally {
    held: was.held + (if has_held { 1 } else { 0 }),
    tried: was.tried + 1,
  }
}

// Every strand that she carried to the leaf is a try, for its fiber and for the leaf. It's a
// success if it was still holding when she left the nest.
pub fn Record.remember(edit self, leaf: Leaf, remains: Seam) {
  for stitch in remains.stitches {
    @note(:fiber(stitch.pass.strand.fiber), stitch.state.is_holding)
    @note(:leaf(leaf), stitch.state.is_holding)
  }

  for pass in remains.loose_ends {
    @note(:fiber(pass.strand.fiber), false)
    @note(:leaf(leaf), false)
  }
}

// Her order of preference, in which the lowest comes first. The showier material wins a tie.
pub fn Record.rank(self, material: Material) -> Int {
  plainness = match material {
    :fiber(fiber) => Int(fiber)
    :leaf(leaf) => Int(leaf)
  }

  (100 - @trust(material)) * 100 + plainness
}

pub fn Record.choose_leaf(self, leaves: [Leaf]) -> Leaf? {
  claim (result is none) == leaves.is_empty()
  claim if result is some(chosen) {
    leaves.has(chosen) and every leaf in leaves { @trust(:leaf(chosen)) >= @trust(:leaf(leaf)) }
  }

  leaves.min_by(leaf => @rank(:leaf(leaf)))
}

pub fn Record.choose_strand(self, strands: [Strand]) -> Strand? {
  claim (result is none) == strands.is_empty()
  claim if result is some(chosen) {
    strands.has(chosen)
      and every strand in strands { @trust(:fiber(chosen.fiber)) >= @trust(:fiber(strand.fiber)) }
  }

  strands.min_by(strand => @rank(:fiber(strand.fiber)))
}

// She never takes a fiber that has always failed her while there's one that has never failed.
pub proof fn never_prefers_a_sure_failure(record: Record, strands: [Strand], at: Size) {
  require at < strands.size

  spec sure = record.tally(:fiber(strands[at].fiber))

  require sure.held == sure.tried

  claim if record.choose_strand(strands) is some(chosen) {
    record.tally(:fiber(chosen.fiber)).tried == 0 or record.tally(:fiber(chosen.fiber)).held > 0
  }
}
