// How well a single move comes off, which depends on the bird's skill and on luck.
import random { Rng }
import ./materials { Fiber, Leaf }
import ./moves { Move, Pull }
import ./seam { Damage, Pass, Seam, Side, Spot, seam_length, span_squared }
import ./skills { Skill, Skills }
import ./strength
import ./supplies

pub const row_count = 6
const row_spacing = 14

// Where a perfect tailor would put a hole.
pub fn ideal_spot(side: Side, row: Int) -> Spot {
  Spot { side, inset: strength.safe_inset, depth: u8(row * row_spacing + row_spacing / 2) }
}

// As the seed packets promise, any strand from the garden reaches straight across between perfect
// holes, and any but silk reaches to the next row too.
pub proof fn garden_fibers_are_long_enough(fiber: Fiber, left_row: Int, right_row: Int) {
  require supplies.garden_fibers.has(fiber)
  require 0 <= left_row < row_count and 0 <= right_row < row_count
  require (left_row - right_row).abs() <= if fiber == :silk { 0 } else { 1 }
  claim Int(fiber.shortest) * fiber.shortest
    >= span_squared(ideal_spot(:left, left_row), ideal_spot(:right, right_row))
}

pub data Beak { skills: Skills, leaf: Leaf, rng: Rng }

// Scales `worst`, which is for a bird with no skill, down to nothing for a perfect one. It falls
// fastest at first, so that her early lessons show.
fn Beak.clumsiness(self, skill: Skill, worst: Int) -> Int {
  to_learn = 100 - @skills.level(skill)
  worst * to_learn * (to_learn + 50) / 15_000
}

fn Beak.fumbles(edit self, skill: Skill, worst_percent: Int) -> Bool {
  chance = @clumsiness(skill, worst_percent)
  @rng.below(100) < chance
}

fn Beak.stray(edit self, aim: u8, worst: Int) -> u8 {
  reach = @clumsiness(:piercing, worst)
  u8(Int(aim) - reach + @rng.below(2 * reach + 1))
}

// Any hole that these moves make is beside the seam, and in from the edge by less than 16 mm.
pub spec fn stays_on_the_leaf(moves: [Move]) -> Bool {
  every move in moves {
    if move is :pierce(spot) { 0 < spot.inset < 16 and spot.depth <= seam_length }
  }
}

pub fn Beak.peck(edit self, side: Side, row: Int) -> Move {
  claim if 0 <= row < row_count { stays_on_the_leaf([result]) }

  aim = ideal_spot(side, row)
  drift = if @skills.has(:level_rows) { 0 } else { 6 }
  spot = Spot { side, inset: @stray(aim.inset, 7), depth: @stray(aim.depth, drift) }
  miss_percent = 30 + @leaf.hardness
  if @fumbles(:piercing, miss_percent) { :miss_leaf(spot) } else { :pierce(spot) }
}

pub fn Beak.thread(edit self, pass: Pass) -> Move {
  if @fumbles(:threading, 40) { :miss_hole(pass) } else { :thread(pass) }
}

pub fn Beak.tug(edit self, seam: Seam, stitch: Size) -> Move {
  if not @fumbles(:tightening, 75) { return :tug(stitch, :just_right) }
  if @rng.chance(0.5) { return :tug(stitch, :too_weak) }
  :tug(stitch, :too_hard(strength.weak_point(seam, @leaf, stitch)))
}
