// A whole family's apprenticeships, and all that the player can do in it.
import json { Json }
import random
import ./beak { Beak, stays_on_the_leaf }
import ./calendar { Season }
import ./choices { Offer, is_visited_by, strands_in }
import ./drill { Drill, scrap_leaf }
import ./family { Bird, Handover, are_visits_due, is_line_of_masters, visited_nests }
import ./garden { Garden, Plant, Pot }
import ./materials { Fiber, Leaf, Strand }
import ./nest { Nest }
import ./prospects
import ./record { Material, Record, successes, tries }
import ./sewing { Mother }
import ./sketch { sketch_of }
import ./skills { Skill, Skills, uses }
import ./supplies { Supplies }
import ./visit

pub const mornings_in_a_season = 3
type Mornings = Int where 0 <= it <= mornings_in_a_season

pub type Game {
  // These are the present bird's.
  pub readonly skills: Skills,
  pub readonly garden: Garden,
  pub readonly supplies: Supplies,
  pub readonly mornings_left: Mornings,
  // There's one nest for each season that has passed, whoever sewed it.
  pub readonly sampler: List<Nest>,
  // There's one for each bird who has retired, with Darzi's first.
  pub readonly handovers: List<Handover> = [],
}
  // Only a master retires. A saved game that breaks this isn't read.
  claim is_line_of_masters(@handovers, @sampler)
  // Nor is one in which a mother sewed in any nest but her own daughter's first three.
  claim are_visits_due(@handovers, @sampler)
  // Only practice and nest building change a bird's skills.
  claim every method except [practice, build_nest] {
    every bird: Bird { @skills_of(bird) == old @skills_of(bird) }
  }
  // Nothing lowers one.
  claim every method {
    every bird: Bird {
      every skill: Skill {
        @skills_of(bird).level(skill) >= old @skills_of(bird).level(skill)
      }
    }
  }
  // Only nest building adds to the sampler, so nothing else changes a bird's record.
  claim every method except [build_nest] { @sampler == old @sampler }
  // A nest that's in the sampler stays there, just as it was.
  claim every method {
    @sampler.size >= old @sampler.size and @sampler[..old @sampler.size] == old @sampler
  }
  // Only handing on changes who's sewing, or anyone's gift.
  claim every method except [hand_on] { @handovers == old @handovers }
  // Whatever is done, it's done to the present bird. Nothing of another's changes, so a mother
  // stays as she retired, and a daughter inherits nothing.
  claim every method {
    every bird: Bird {
      bird == old @bird()
        or (@skills_of(bird) == old @skills_of(bird) and @nests_of(bird) == old @nests_of(bird))
    }
  }
  // A bird retires for good, and keeps her gift and her dates.
  claim every method {
    every bird: Bird {
      if old @is_retired(bird) {
        @is_retired(bird)
          and @gift_of(bird) == old @gift_of(bird)
          and @first_turn(bird) == old @first_turn(bird)
      }
    }
  }

pub Game is Json

pub fn Game.new() -> Game {
  Game {
    skills: Skills(),
    garden: Garden(),
    supplies: Supplies(),
    mornings_left: mornings_in_a_season,
    sampler: [],
  }
}

pub fn Game.turn(self) -> Size { @sampler.size }

pub fn Game.season(self) -> Season { calendar.season_of(@turn()) }

// The bird who's sewing now.
pub fn Game.bird(self) -> Bird { Bird.all[@handovers.size] }

pub fn Game.is_retired(self, bird: Bird) -> Bool { Int(bird) < @handovers.size }

// A bird's turns run from her first up to her end, and one who's still to come has none.
pub fn Game.first_turn(self, bird: Bird) -> Size {
  if bird == :darzi { 0 } else { @end_turn(Bird.all[Int(bird) - 1]) }
}

pub fn Game.end_turn(self, bird: Bird) -> Size {
  if @is_retired(bird) { @handovers[Int(bird)].turn } else { @turn() }
}

pub fn Game.nests_of(self, bird: Bird) -> [Nest] { @sampler[@first_turn(bird)..@end_turn(bird)] }

// The bird who sewed this turn's nest, or who's about to.
pub fn Game.bird_at(self, turn: Size) -> Bird {
  Bird.all.first_where(bird => turn < @end_turn(bird)) else @bird()
}

// The birds' nests, one after another, are the sampler, so none is shared or left out.
pub proof fn every_nest_has_one_bird(game: Game, turn: Size) {
  require turn < game.turn()
  claim every bird: Bird {
    (game.first_turn(bird) <= turn < game.end_turn(bird)) == (bird == game.bird_at(turn))
  }

  claim Bird.all.sum(bird => game.nests_of(bird).size) == game.sampler.size
  claim Int(game.bird_at(turn)) <= Int(game.bird())
}

// This is the rule in the README's own numbers, so that a slip in family.stet can't hide.
pub proof fn a_mother_sews_only_in_her_daughters_first_three(game: Game, turn: Size) {
  require turn < game.turn()

  spec bird = game.bird_at(turn)
  claim if game.sampler[turn].visit is some(visit) {
    Int(visit.mother) + 1 == Int(bird) and turn < game.first_turn(bird) + 3
  }
}

// One who's still to come has a beginner's.
pub fn Game.skills_of(self, bird: Bird) -> Skills {
  if @is_retired(bird) { return @handovers[Int(bird)].final_skills }
  if bird == @bird() { @skills } else { Skills() }
}

// Darzi has none.
pub fn Game.gift_of(self, bird: Bird) -> Skill? { @handovers.get(Int(bird) - 1)?.gift }

// This is the rule in the README's own numbers, so that a slip in family.stet can't hide.
pub spec fn Game.is_masterpiece_of(self, bird: Bird, turn: Size) -> Bool {
  @first_turn(bird) <= turn < @end_turn(bird)
    and turn % 3 == 2
    and @sampler[turn].fledglings() == 4
    and @sampler[turn].capacity() >= 100 + 20 * Int(bird)
}

// The turn of her first masterpiece.
pub fn Game.masterpiece_of(self, bird: Bird) -> Size? {
  claim if result is some(first) { @is_masterpiece_of(bird, first) }
  claim every turn in 0..(result else @turn()) { not @is_masterpiece_of(bird, turn) }
  claim result is not none or not @is_retired(bird)

  for turn in @first_turn(bird)..@end_turn(bird) {
    if bird.is_masterpiece(@sampler[turn], turn) { return turn }
  }

  none
}

pub fn Game.is_master(self) -> Bool { @masterpiece_of(@bird()) is not none }

pub fn Game.can_hand_on(self) -> Bool { @bird().daughter() is not none and @is_master() }

// The mother retires, and a daughter with this gift takes over. Returns false if it's refused.
pub fn Game.hand_on(edit self, mother: Bird, gift: Skill) -> Bool {
  spec was = old self
  spec has_masterpiece = any turn in 0..was.turn() { was.is_masterpiece_of(mother, turn) }
  claim result == (mother == was.bird() and mother != :tanka and has_masterpiece)
  claim result or identical(self, was)

  // It takes no time, and the mother keeps all her nests.
  claim @garden == was.garden and @supplies == was.supplies and @mornings_left == was.mornings_left
  claim @nests_of(mother) == was.nests_of(mother)
  claim if result {
    Int(@bird()) == Int(mother) + 1
      and @gift_of(@bird()) == gift
      and @nests_of(@bird()).is_empty()
      and every skill: Skill { @skills.level(skill) == 5 }
  }

  if mother != @bird() or not @can_hand_on() { return false }
  @handovers.push(Handover { turn: @turn(), final_skills: @skills, gift })
  @skills = Skills()
  true
}

pub fn Game.record(self) -> Record { @record_of(@bird()) }

// Her record is worked out from her own nests, so it can't disagree with them.
pub fn Game.record_of(self, bird: Bird) -> Record {
  spec hers = @nests_of(bird)
  claim every material: Material {
    result.tally(material).tried == hers.sum(nest => tries(material, nest))
      and result.tally(material).held == hers.sum(nest => successes(material, nest))
  }

  var record = Record()
  for nest in @nests_of(bird) { record.remember(nest) }
  record
}

pub fn Game.favorite_leaf(self) -> Leaf {
  @record().choose_leaf(@garden.leaves()) else panic("a garden always has a grown leaf")
}

pub fn Game.litter(self) -> List<Fiber> {
  supplies.litter(@turn(), @turn() == @first_turn(@bird()))
}

// What's lying on the tray, with an item for each piece of litter and each bundle.
pub fn Game.on_offer(self) -> List<Fiber> { @litter() + @supplies.tray }

// The most that this season's cradle can hold, in grams.
pub fn Game.best_capacity(self) -> Int {
  stitches = sewing.stitches_planned(@skills)
  prospects.best_capacity(@supplies.fibers(@litter()), @favorite_leaf(), stitches)
}

// No cradle holds enough for a masterpiece until she can measure, so every mother can.
pub proof fn a_master_can_measure(game: Game) {
  claim game.skills.has(:measuring) or game.best_capacity() < 100
}

// All that she has tried or can get at now, with her first choice first.
pub fn Game.known_materials(self) -> List<Material> {
  record = @record()
  at_hand = materials_of(@on_offer(), @garden.leaves())
  materials_of(Fiber.all, Leaf.all)
    .filter(material => at_hand.has(material) or record.tally(material).tried > 0)
    .sorted_by(material => record.rank(material))
}

fn materials_of(fibers: [Fiber], leaves: [Leaf]) -> List<Material> {
  fibers.map(fiber => Material.fiber(fiber)) + leaves.map(leaf => Material.leaf(leaf))
}

pub fn Game.plant(edit self, pot: Pot, plant: Plant) { @garden.plant(pot, plant) }

pub fn Game.leave_out(edit self, fiber: Fiber) { @supplies.leave_out(fiber) }

pub fn Game.take_back(edit self, fiber: Fiber) { @supplies.take_back(fiber) }

// Returns none if the season's mornings are all spent.
pub fn Game.practice(edit self, skill: Skill, seed: Int) -> Drill? {
  claim (result is none) == (old @mornings_left == 0)
  claim every other: Skill {
    (other == skill and result is not none) or @skills.level(other) == old @skills.level(other)
  }

  // The drill that's shown is of that skill, and raises it if there's room.
  claim if result is some(drill) {
    drill.moves.size > 0
      and uses(drill.moves, skill) == drill.moves.size
      and @skills.level(skill) >= min(old @skills.level(skill) + 1, 100)
  }

  if @mornings_left == 0 { return none }
  var beak = Beak { skills: @skills, leaf: scrap_leaf, rng: random.new(seed) }
  drill = Drill(skill, edit beak)
  @skills.learn(drill.moves, :drill, gift: @gift_of(@bird()))
  @mornings_left -= 1
  drill
}

// The strands on the tray and in the litter, at the lengths that this seed gives them.
spec fn Game.offer(self, seed: Int) -> Offer {
  var rng = random.stream(seed, 1)
  strands = @supplies.strands(@litter(), edit rng)
  Offer { strands, record: @record(), can_measure: @skills.has(:measuring) }
}

// This is none unless the next nest is one of an apprentice's first three.
fn Game.mother_on_call(self) -> Mother? {
  claim (result is none) == (@bird() == :darzi or @nests_of(@bird()).size >= 3)
  claim if result is some(mother) {
    Int(mother.bird) + 1 == Int(@bird())
      and mother.record == @record_of(mother.bird)
      and mother.bundles == @supplies.tray
  }

  bird = try @bird().mother()
  if @nests_of(@bird()).size >= visited_nests { return none }
  Mother { bird, record: @record_of(bird), bundles: @supplies.tray }
}

// She sews a nest, it's put to the test, and the next season begins.
pub fn Game.build_nest(edit self, seed: Int) -> Nest {
  claim @sampler == old @sampler + [result]
  claim @nests_of(@bird()) == old @nests_of(@bird()) + [result]
  claim result.is_judged_exactly() and stays_on_the_leaf(result.moves)

  // A skill improves exactly when her own moves used it and it has room to.
  claim every skill: Skill {
    (@skills.level(skill) > old @skills.level(skill))
      == (uses(result.own_moves(), skill) > 0 and old @skills.level(skill) < 100)
  }

  // She learns no threading from a nest that has no strand of hers, or tightening from one with no
  // stitch of hers.
  claim if result.remains.stitches.size == (if result.visit is none { 0 } else { 1 }) {
    @skills.level(:tightening) == old @skills.level(:tightening)
      and (not result.remains.loose_ends.is_empty()
        or @skills.level(:threading) == old @skills.level(:threading))
  }

  // She chooses the leaf and every strand by the record of her earlier nests.
  spec was = old self
  claim was.garden.leaves().has(result.leaf)
  claim every leaf in was.garden.leaves() { was.record().prefers_leaf(result.leaf, leaf) }
  claim was.offer(seed).accounts_for(result.moves, result.visit)

  // Her mother comes whenever she's due and can, and sews with a bundle's strand and never litter.
  claim is_visited_by(was.mother_on_call(), was.offer(seed).strands, result.moves, result.visit)
  claim if result.visit is not none {
    spec fiber = result.remains.stitches[0].pass.strand.fiber
    was.supplies.tray.has(fiber) and not was.litter().has(fiber)
  }

  // No strand comes from nowhere, is used twice, or is longer than its fiber grows.
  claim every strand: Strand {
    strands_in(sketch_of(result.remains)).count_of(strand)
      <= was.offer(seed).strands.count_of(strand)
  }

  claim every fiber: Fiber {
    strands_in(sketch_of(result.remains)).count(strand => strand.fiber == fiber)
      <= was.supplies.strands_of(fiber, was.litter())
  }

  claim every strand in strands_in(sketch_of(result.remains)) {
    strand.length <= strand.fiber.longest
  }

  // No cradle holds more than the tray said it could.
  claim result.capacity() <= was.best_capacity()

  // The tray's bundles are gone afterward, so none serves two nests.
  claim is_permutation(@supplies.basket + @supplies.tray, was.supplies.basket + @garden.harvest())

  var rng = random.stream(seed, 1)
  strands = @supplies.strands(@litter(), edit rng)
  leaf = @favorite_leaf()
  work = sewing.sew(Beak { skills: @skills, leaf, rng }, @record(), strands, @mother_on_call())
  nest = Nest(work, leaf, @season(), seed)
  spec planned = sewing.stitches_planned(@skills)
  proof prospects.no_nest_beats_its_strands(nest, strands, @supplies.fibers(@litter()), planned)
  proof visit.a_mother_sews_just_the_first_stitch(nest)

  @skills.learn(nest.own_moves(), :nest, gift: @gift_of(@bird()))
  @sampler.push(nest)
  @garden.grow()
  @supplies.restock(@garden.harvest())
  @mornings_left = mornings_in_a_season
  nest
}
