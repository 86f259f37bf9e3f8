// The beds in which the player grows leaves and fibers.
import json { Json }
import ./materials { Fiber, Leaf }
import ./supplies { garden_fibers }

pub type Crop = leaves(Leaf) | bundles(fiber: Fiber, count: Int)

pub table Plant | label: Str   | seasons_to_grow: Size {
  turmeric      | "Turmeric"   | 1
  almond        | "Almond"     | 2
  teak          | "Teak"       | 4
  lemongrass    | "Lemongrass" | 1
  cotton        | "Cotton"     | 2
  jasmine       | "Jasmine"    | 2
}

pub Plant is Json

pub table crop_of(plant: Plant) -> Crop {
  :turmeric   => :leaves(:turmeric)
  :almond     => :leaves(:almond)
  :teak       => :leaves(:teak)
  :lemongrass => :bundles(:grass, 3)
  :cotton     => :bundles(:cotton, 2)
  :jasmine    => :bundles(:silk, 1)
}

pub data Planting is Json { plant: Plant, seasons_left: Size = 0 }

pub const bed_count = 4
pub type Bed = Int where 0 <= it < bed_count

pub type Garden { pub readonly beds: List<Planting?> }
  claim @beds.size == bed_count
  // The bird always has a leaf to sew, so the game can't get stuck.
  claim any bed in 0..bed_count { grown_leaf(@beds[bed]) is not none }

pub Garden is Json

pub fn Garden.new() -> Garden {
  Garden { beds: [Planting { plant: :turmeric }, Planting { plant: :lemongrass }, none, none] }
}

fn ripe_crop(bed: Planting?) -> Crop? {
  planting = try bed
  if planting.seasons_left == 0 { crop_of(planting.plant) } else { none }
}

fn grown_leaf(bed: Planting?) -> Leaf? {
  if ripe_crop(bed) is some(:leaves(leaf)) { leaf } else { none }
}

pub fn Garden.leaves(self) -> List<Leaf> { @beds.filter_map(grown_leaf) }

// One item for each bundle that the grown plants give in a season.
pub fn Garden.harvest(self) -> List<Fiber> {
  claim every fiber in result { garden_fibers.has(fiber) }

  var bundles = List<Fiber>()
  for bed in @beds {
    if ripe_crop(bed) is some(:bundles(fiber, count)) { bundles.grow_by(count, fiber) }
  }

  bundles
}

pub fn Garden.can_replant(self, bed: Bed) -> Bool {
  any other in 0..bed_count { other != bed and grown_leaf(@beds[other]) is not none }
}

pub fn Garden.plant(edit self, bed: Bed, plant: Plant) {
  if @can_replant(bed) {
    @beds[bed] = Planting { plant, seasons_left: plant.seasons_to_grow }
  }
}

pub fn Garden.grow(edit self) { @beds = @beds.map(a_season_older) }

fn a_season_older(bed: Planting?) -> Planting? {
  planting = try bed
  Planting { ..planting, seasons_left: max(planting.seasons_left - 1, 0) }
}
