// The most that a cradle could hold, from what there is to sew it with.
import ./materials { Fiber, Leaf }

// A stitch is no stronger than its fiber, or than the leaf that it's in.
fn best_grip(fiber: Fiber, leaf: Leaf) -> Int { min(fiber.strength, leaf.toughness) }

// `fibers` has an item for each strand. She's taken to use the strongest, whatever their length.
pub fn best_capacity(fibers: [Fiber], leaf: Leaf, stitches: Size) -> Int {
  strongest_first = fibers.sorted_by(fiber => -fiber.strength)
  strongest_first[..min(stitches, fibers.size)].sum(fiber => best_grip(fiber, leaf))
}
