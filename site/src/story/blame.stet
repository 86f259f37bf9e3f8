// What the report says went wrong, when a nest with eggs is lost.
import ../rules/nest { Nest }
import ../rules/ordeal { least_capacity_to_fledge }
import ../rules/safety { egg_weight, is_safe }
import ../rules/seam { State }

// Why a cradle that she laid in didn't last.
pub fn diagnosis(nest: Nest) -> Text? {
  if nest.outcome is :abandoned | :fledged { return none }
  if nest.outcome == :outgrown and nest.capacity() < least_capacity_to_fledge {
    "The cradle held only {nest.capacity()} g when she laid, and she and two grown chicks weigh {least_capacity_to_fledge} g. She needs more snug stitches, or stronger ones."
  } else {
    (try culprit(nest)).remark
  }
}

table Culprit | remark: Str {
  leaf        | "The leaf tore. She needs a tougher leaf, or neater piercing."
  fiber       | "The fiber broke. She needs a stronger one, or more snug stitches."
  both        | "Both the leaf and the fiber gave way. She needs a tougher leaf, and a stronger fiber."
}

// Some stitch held when she laid, and ended up like this.
spec fn gave_way(nest: Nest, state: State) -> Bool {
  any at, stitch in nest.cradle.stitches {
    stitch.state is :slack | :snug and nest.remains.stitches[at].state == state
  }
}

fn culprit(nest: Nest) -> Culprit? {
  // No material is blamed unless it gave way after she laid, and if either did, something is.
  claim if result is some(:leaf | :both) { gave_way(nest, :torn) }
  claim if result is some(:fiber | :both) { gave_way(nest, :snapped) }
  claim (result is none) == (not gave_way(nest, :torn) and not gave_way(nest, :snapped))

  (torn, snapped) = (positions_lost(nest, :torn), positions_lost(nest, :snapped))
  if torn.is_empty() and snapped.is_empty() { return none }
  if snapped.is_empty() { return :leaf }
  if torn.is_empty() { return :fiber }
  match (is_safe_without(nest, torn), is_safe_without(nest, snapped)) {
    (false, true) => :leaf
    (true, false) => :fiber
    else => :both
  }
}

// Where the stitches that gave way like this after she laid are, in the seam's list.
fn positions_lost(nest: Nest, state: State) -> List<Size> {
  claim result.is_empty() == not gave_way(nest, state)

  var found = List<Size>()
  for at, stitch in nest.cradle.stitches {
    if stitch.state.is_holding and nest.remains.stitches[at].state == state { found.push(at) }
  }

  found
}

// Whether it would have been safe with just these stitches gone, for the brood at its last trial.
fn is_safe_without(nest: Nest, positions: [Size]) -> Bool {
  // They're all snapped here, since a tear would also take any other stitch in the same hole.
  var seam = copy nest.cradle
  for at in positions { seam.suffer(:snap(at)) }
  weight = if nest.trials.last()?.strain is some(:chicks(grams)) { grams } else { egg_weight }
  is_safe(seam, nest.leaf, nest.eggs * weight)
}
