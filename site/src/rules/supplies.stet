// The player's bundles of fiber. The bird can only get at those on the tray.
import json { Json }
import random { Rng }
import ./materials { Fiber, Strand }

pub const tray_size = 5
pub const strands_in_a_bundle = 4
pub const garden_fibers: List<Fiber> = [:grass, :cotton, :silk]

pub type Supplies { pub readonly basket: List<Fiber>, pub readonly tray: List<Fiber> }
  claim @tray.size <= tray_size
  // The page has buttons for these fibers alone, so litter is never a bundle.
  claim every fiber in @basket { garden_fibers.has(fiber) }
  claim every fiber in @tray { garden_fibers.has(fiber) }

pub Supplies is Json

pub fn Supplies.new() -> Supplies {
  Supplies { basket: [:grass, :cotton, :cotton], tray: [:grass, :grass] }
}

pub fn Supplies.can_leave_out(self, fiber: Fiber) -> Bool {
  @tray.size < tray_size and @basket.has(fiber)
}

pub fn Supplies.leave_out(edit self, fiber: Fiber) {
  claim is_permutation(@basket + @tray, old @basket + old @tray)

  if @tray.size < tray_size and @basket.find(fiber) is some(at) { @tray.push(@basket.remove(at)) }
}

pub fn Supplies.take_back(edit self, fiber: Fiber) {
  claim is_permutation(@basket + @tray, old @basket + old @tray)

  if @tray.find(fiber) is some(at) { @basket.push(@tray.remove(at)) }
}

// What was on the tray is used or blown away. The same is left out again, as far as it will go.
pub fn Supplies.restock(edit self, harvest: [Fiber]) {
  proved require every fiber in harvest { garden_fibers.has(fiber) }
  claim is_permutation(@basket + @tray, old @basket + harvest)

  @basket.extend(harvest)
  usual = replace(edit @tray, [])
  for fiber in usual { @leave_out(fiber) }
}

// The silly things that blow into the garden in a season, with one item for each strand.
pub fn litter(turn: Size, is_first_nest: Bool) -> List<Fiber> {
  kinds: List<Fiber> = [:noodle, :tinsel, :rubber_band, :licorice]
  List.filled(if is_first_nest { 3 } else { 1 }, kinds[turn % kinds.size])
}

pub spec fn Supplies.strands_of(self, fiber: Fiber, blown_in: [Fiber]) -> Int {
  blown_in.count_of(fiber) + @tray.count_of(fiber) * strands_in_a_bundle
}

// The fiber of each strand that the bird has to choose from in a season.
pub fn Supplies.fibers(self, blown_in: [Fiber]) -> List<Fiber> {
  claim every fiber: Fiber { result.count_of(fiber) == @strands_of(fiber, blown_in) }

  var fibers: List<Fiber> = blown_in
  for at, bundle in @tray {
    invariant every fiber: Fiber {
      fibers.count_of(fiber)
        == blown_in.count_of(fiber) + @tray[..at].count_of(fiber) * strands_in_a_bundle
    }

    fibers.grow_by(strands_in_a_bundle, bundle)
  }

  fibers
}

// Those strands, each at the length that it happens to have.
pub fn Supplies.strands(self, blown_in: [Fiber], edit rng: Rng) -> List<Strand> {
  claim every fiber: Fiber {
    result.count(strand => strand.fiber == fiber) == @strands_of(fiber, blown_in)
  }

  claim every strand in result {
    strand.fiber.shortest <= strand.length <= strand.fiber.longest
  }

  fibers = @fibers(blown_in)
  var strands = List<Strand>()
  for at, fiber in fibers {
    invariant every kind: Fiber {
      strands.count(strand => strand.fiber == kind) == fibers[..at].count_of(kind)
    }

    strands.push(Strand { fiber, length: u8(rng.between(fiber.shortest, fiber.longest)) })
  }

  strands
}
