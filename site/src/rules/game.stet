// A whole apprenticeship, and all that the player can do in it.
import json { Json }
import random
import ./beak { Beak, stays_on_the_leaf }
import ./calendar { Season }
import ./choices { Offer, strands_in }
import ./drill { Drill, scrap_leaf }
import ./garden { Bed, Garden, Plant }
import ./materials { Fiber, Leaf, Strand }
import ./nest { Nest }
import ./record { Material, Record, successes, tries }
import ./sewing
import ./sketch { sketch_of }
import ./skills { Skill, Skills, uses }
import ./supplies { Supplies }

pub const mornings_in_a_season = 3
type Mornings = Int where 0 <= it <= mornings_in_a_season

pub type Game {
  pub readonly skills: Skills,
  pub readonly garden: Garden,
  pub readonly supplies: Supplies,
  pub readonly mornings_left: Mornings,
  // There's one nest for each season that has passed.
  pub readonly sampler: List<Nest>,
}
  // Only practice and nest building change a skill.
  claim every method except [practice, build_nest] { @skills == old @skills }
  // Nothing lowers one.
  claim every method {
    every skill: Skill { @skills.level(skill) >= old @skills.level(skill) }
  }
  // Only nest building adds to the sampler, so nothing else changes her record.
  claim every method except [build_nest] { @sampler == old @sampler }
  // A nest that's in the sampler stays there, just as it was.
  claim every method {
    @sampler.size >= old @sampler.size and @sampler[..old @sampler.size] == old @sampler
  }

pub Game is Json

pub fn Game.new() -> Game {
  Game {
    skills: Skills(),
    garden: Garden(),
    supplies: Supplies(),
    mornings_left: mornings_in_a_season,
    sampler: [],
  }
}

pub fn Game.turn(self) -> Size { @sampler.size }

pub fn Game.season(self) -> Season { calendar.season_of(@turn()) }

// Her record is worked out from the nests themselves, so it can't disagree with them.
pub fn Game.record(self) -> Record {
  claim every material: Material {
    result.tally(material).tried == @sampler.sum(nest => tries(material, nest.leaf, nest.remains))
      and result.tally(material).held
        == @sampler.sum(nest => successes(material, nest.leaf, nest.remains))
  }

  var record = Record()
  for nest in @sampler { record.remember(nest.leaf, nest.remains) }
  record
}

pub fn Game.favorite_leaf(self) -> Leaf {
  @record().choose_leaf(@garden.leaves()) else panic("a garden always has a grown leaf")
}

// What's lying on the tray, with an item for each piece of litter and each bundle.
pub fn Game.on_offer(self) -> List<Fiber> { supplies.litter(@turn()) + @supplies.tray }

// All that she has tried or can get at now, with her first choice first.
pub fn Game.known_materials(self) -> List<Material> {
  record = @record()
  at_hand = materials_of(@on_offer(), @garden.leaves())
  materials_of(Fiber.all, Leaf.all)
    .filter(material => at_hand.has(material) or record.tally(material).tried > 0)
    .sorted_by(material => record.rank(material))
}

fn materials_of(fibers: [Fiber], leaves: [Leaf]) -> List<Material> {
  fibers.map(fiber => Material.fiber(fiber)) + leaves.map(leaf => Material.leaf(leaf))
}

pub fn Game.plant(edit self, bed: Bed, plant: Plant) { @garden.plant(bed, plant) }

pub fn Game.leave_out(edit self, fiber: Fiber) { @supplies.leave_out(fiber) }

pub fn Game.take_back(edit self, fiber: Fiber) { @supplies.take_back(fiber) }

// Returns none if the season's mornings are all spent.
pub fn Game.practice(edit self, skill: Skill, seed: Int) -> Drill? {
  claim (result is none) == (old @mornings_left == 0)
  claim every other: Skill {
    (other == skill and result is not none) or @skills.level(other) == old @skills.level(other)
  }

  // The drill that's shown is of that skill, and raises it if there's room.
  claim if result is some(drill) {
    drill.moves.size > 0
      and uses(drill.moves, skill) == drill.moves.size
      and @skills.level(skill) >= min(old @skills.level(skill) + 1, 100)
  }

  if @mornings_left == 0 { return none }
  var beak = Beak { skills: @skills, leaf: scrap_leaf, rng: random.new(seed) }
  drill = Drill(skill, edit beak)
  @skills.learn(drill.moves, :drill)
  @mornings_left -= 1
  drill
}

// The strands on the tray and in the litter, at the lengths that this seed gives them.
spec fn Game.offer(self, seed: Int) -> Offer {
  var rng = random.stream(seed, 1)
  strands = @supplies.strands(@turn(), edit rng)
  Offer { strands, record: @record(), can_measure: @skills.has(:measuring) }
}

// She sews a nest, it's put to the test, and the next season begins.
pub fn Game.build_nest(edit self, seed: Int) -> Nest {
  claim @sampler == old @sampler + [result]
  claim result.is_judged_exactly() and stays_on_the_leaf(result.moves)

  // A skill improves exactly when her moves used it and it has room to.
  claim every skill: Skill {
    (@skills.level(skill) > old @skills.level(skill))
      == (uses(result.moves, skill) > 0 and old @skills.level(skill) < 100)
  }

  // She learns no threading from a nest that has no strand, or tightening from one with no stitch.
  claim if result.remains.stitches.is_empty() {
    @skills.level(:tightening) == old @skills.level(:tightening)
      and (not result.remains.loose_ends.is_empty()
        or @skills.level(:threading) == old @skills.level(:threading))
  }

  // She chooses the leaf and every strand by the record of her earlier nests.
  spec was = old self
  claim was.garden.leaves().has(result.leaf)
  claim every leaf in was.garden.leaves() { was.record().prefers_leaf(result.leaf, leaf) }
  claim was.offer(seed).accounts_for(result.moves)

  // No strand comes from nowhere, is used twice, or is longer than its fiber grows.
  claim every strand: Strand {
    strands_in(sketch_of(result.remains)).count_of(strand)
      <= was.offer(seed).strands.count_of(strand)
  }

  claim every fiber: Fiber {
    strands_in(sketch_of(result.remains)).count(strand => strand.fiber == fiber)
      <= was.supplies.strands_of(fiber, was.turn())
  }

  claim every strand in strands_in(sketch_of(result.remains)) {
    strand.length <= strand.fiber.longest
  }

  // The tray's bundles are gone afterward, so none serves two nests.
  claim is_permutation(@supplies.basket + @supplies.tray, was.supplies.basket + @garden.harvest())

  var rng = random.stream(seed, 1)
  strands = @supplies.strands(@turn(), edit rng)
  leaf = @favorite_leaf()
  work = sewing.sew(Beak { skills: @skills, leaf, rng }, @record(), strands)
  nest = Nest(work, leaf, @season(), seed)
  proof skills.work_leaves_a_trace(nest.moves)
  proof choices.nest_has_what_she_fetched(nest)
  spec used = strands_in(sketch_of(nest.remains))
  prove every strand in used { strands.has(strand) }
  prove every fiber: Fiber {
    used.count(strand => strand.fiber == fiber) <= strands.count(strand => strand.fiber == fiber)
  } by {
    choices.no_fiber_is_overused(used, strands, fiber)
  }

  @skills.learn(nest.moves, :nest)
  @sampler.push(nest)
  @garden.grow()
  @supplies.restock(@garden.harvest())
  @mornings_left = mornings_in_a_season
  nest
}
