// The pots in which the player grows leaves and fibers.
import json { Json }
import ./materials { Fiber, Leaf }
import ./supplies { garden_fibers }

pub type Crop = leaves(Leaf) | bundles(fiber: Fiber, count: Int)

pub table Plant | label: Str   | seasons_to_grow: Size {
  turmeric      | "Turmeric"   | 1
  almond        | "Almond"     | 2
  teak          | "Teak"       | 4
  lemongrass    | "Lemongrass" | 1
  cotton        | "Cotton"     | 2
  jasmine       | "Jasmine"    | 2
}

pub Plant is Json

pub table crop_of(plant: Plant) -> Crop {
  :turmeric   => :leaves(:turmeric)
  :almond     => :leaves(:almond)
  :teak       => :leaves(:teak)
  :lemongrass => :bundles(:grass, 3)
  :cotton     => :bundles(:cotton, 2)
  :jasmine    => :bundles(:silk, 1)
}

pub data Planting is Json { plant: Plant, seasons_left: Size = 0 }

pub const pot_count = 4

// A pot, by its place in the row.
pub type Pot = Int where 0 <= it < pot_count

pub type Garden { pub readonly pots: List<Planting?> }
  claim @pots.size == pot_count
  // The bird always has a leaf to sew, so the game can't get stuck.
  claim any pot in 0..pot_count { grown_leaf(@pots[pot]) is not none }

// Players' saved games call them beds.
pub Garden is Json { pots as "beds" }

pub fn Garden.new() -> Garden {
  Garden { pots: [Planting { plant: :turmeric }, Planting { plant: :lemongrass }, none, none] }
}

fn ripe_crop(pot: Planting?) -> Crop? {
  planting = try pot
  if planting.seasons_left == 0 { crop_of(planting.plant) } else { none }
}

fn grown_leaf(pot: Planting?) -> Leaf? {
  if ripe_crop(pot) is some(:leaves(leaf)) { leaf } else { none }
}

pub fn Garden.leaves(self) -> List<Leaf> { @pots.filter_map(grown_leaf) }

// One item for each bundle that the grown plants give in a season.
pub fn Garden.harvest(self) -> List<Fiber> {
  claim every fiber in result { garden_fibers.has(fiber) }

  var bundles = List<Fiber>()
  for pot in @pots {
    if ripe_crop(pot) is some(:bundles(fiber, count)) { bundles.grow_by(count, fiber) }
  }

  bundles
}

pub fn Garden.can_replant(self, pot: Pot) -> Bool {
  any other in 0..pot_count { other != pot and grown_leaf(@pots[other]) is not none }
}

pub fn Garden.plant(edit self, pot: Pot, plant: Plant) {
  if @can_replant(pot) {
    @pots[pot] = Planting { plant, seasons_left: plant.seasons_to_grow }
  }
}

pub fn Garden.grow(edit self) { @pots = @pots.map(a_season_older) }

fn a_season_older(pot: Planting?) -> Planting? {
  planting = try pot
  Planting { ..planting, seasons_left: max(planting.seasons_left - 1, 0) }
}
