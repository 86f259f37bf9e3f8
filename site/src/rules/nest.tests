import ../fixtures/nests { all_rows, nest_of }

test "noodles fail her inspection, so she lays nothing" {
  nest = nest_of(all_rows, :noodle)
  expect nest.outcome == :abandoned and nest.eggs == 0 and nest.cradle.holding() == 0
  expect nest.trials.map(trial => trial.strain) == [:inspection]
}

test "a strong cradle is abandoned if two rows in a row are open, wherever they are" {
  rows = each([2, 3, 4, 5], [0, 1, 4, 5], [0, 1, 2, 3])
  nest = nest_of(rows, :silk)
  expect nest.capacity() == 48 and nest.outcome == :abandoned
}

fn outcome_of(depths: [(u8, u8)]) -> Outcome {
  Nest(nests.stitches_at(depths, :silk), :teak, :spring, 1).outcome
}

test "a gap between stitches may be 32 mm, and not half a millimeter more" {
  expect outcome_of([(20, 20), (52, 52), (70, 70)]) == :fledged
  expect outcome_of([(20, 21), (52, 53), (70, 70)]) == :fledged
  expect outcome_of([(20, 20), each((52, 53), (53, 53), (53, 54)), (70, 70)]) == :abandoned
}

test "so may a gap at the rim or at the tip" {
  expect outcome_of([(32, 32), (40, 40), (52, 52)]) == :fledged
  expect outcome_of([(32, 32), (40, 40), (51, 52)]) == :abandoned
  expect outcome_of([(32, 33), (40, 40), (52, 52)]) == :abandoned
}

test "a closed cradle is abandoned if it's too weak" {
  var work = nests.rungs([1, 3], :grass)
  work.make(:pierce(seam.Spot { side: :left, inset: 8, depth: 70 }))
  work.make(:pierce(seam.Spot { side: :right, inset: 8, depth: 70 }))
  work.make(:thread(seam.Pass { ..work.seam.stitches[0].pass, left: 4, right: 5 }))
  nest = Nest(work, :teak, :spring, 1)
  expect not safety.has_gap(nest.cradle) and nest.capacity() == 12 and nest.outcome == :abandoned
}

test "a leaf with no stitches is abandoned" { expect nest_of([], :silk).outcome == :abandoned }

test "three stitches of grass hold two eggs, but not two chicks" {
  nest = nest_of([1, 3, 5], :grass)
  expect nest.capacity() == 15 and nest.eggs == 2
  expect nest.outcome == :outgrown and nest.fledglings() == 0
}

test "grass is enough for a breeze, but not for a gale" {
  expect nest_of(all_rows, :grass).fledglings() == 2
  expect nest_of(all_rows, :grass, season: :monsoon).outcome == :blown_open
}

test "silk in teak comes through a gale whole" {
  nest = nest_of(all_rows, :silk, season: :monsoon)
  expect nest.fledglings() == 3 and nest.remains == nest.cradle and nest.trials.size == 7
}

test "a cradle that's only just outgrown is seen to give way" {
  nest = nest_of([1, 3, 5], :silk, leaf: :turmeric)
  expect nest.capacity() == 21 and nest.outcome == :outgrown and nest.remains.holding() == 0
}

// How many of fifty cradles lose a stitch to a gust.
fn wind_damaged(work: Work, leaf: Leaf, season: Season) -> Int {
  List
    .filled_by(50, seed => Nest(work, leaf, season, seed))
    .count(nest => nest.trials.any(trial => trial.strain == :gust and not trial.damage.is_empty()))
}

test "a gust can pull as hard as the forecast says, and no harder" {
  // Silk holds 7 g in turmeric, and 12 g in teak, or 6 g there while it's slack.
  snug = nests.rungs(all_rows, :silk)
  expect wind_damaged(snug, :turmeric, :summer) == 0 and wind_damaged(snug, :teak, :monsoon) == 0
  var slack = copy snug
  slack.make(:thread(snug.seam.stitches[0].pass))
  expect wind_damaged(slack, :teak, :summer) > 0
}

test "a stitch that has snapped takes no share of the chicks' weight" {
  var work = nests.rungs([1, 3, 5, 0, 2, 4], :silk)
  for stitch in 3..6 { work.make(:tug(stitch, :too_hard(:snap(stitch)))) }
  expect Nest(work, :turmeric, :spring, 1).remains.holding() == 0
}
