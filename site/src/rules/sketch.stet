// What a list of moves or trials does to a leaf, in the plainest terms, for claims to compare a
// seam with. None of this runs in the page, and it calls none of the code that it checks.
import ./moves { Move }
import ./seam { Damage, Hole, Pass, Seam, State, Stitch, open_gap }
import ./trials { Trial }

pub spec data Sketch {
  holes: List<Hole> = [],
  stitches: List<Stitch> = [],
  loose_ends: List<Pass> = [],
}

pub spec fn sketch_of(seam: Seam) -> Sketch {
  Sketch { holes: seam.holes, stitches: seam.stitches, loose_ends: seam.loose_ends }
}

pub spec fn Sketch.has_holes_for(self, pass: Pass) -> Bool {
  pass.left < @holes.size
    and @holes[pass.left].spot.side == :left
    and pass.right < @holes.size
    and @holes[pass.right].spot.side == :right
}

pub spec fn Sketch.can_join(self, pass: Pass) -> Bool {
  if not @has_holes_for(pass) { return false }
  (left, right) = (@holes[pass.left], @holes[pass.right])
  across = Int(left.spot.inset) + open_gap + Int(right.spot.inset)
  down = Int(left.spot.depth) - Int(right.spot.depth)
  length = Int(pass.strand.length)
  not left.is_torn and not right.is_torn and length * length >= across * across + down * down
}

pub spec fn Sketch.can_suffer(self, damage: Damage) -> Bool {
  match damage {
    :snap(stitch) => stitch < @stitches.size
    :tear(hole) => hole < @holes.size
  }
}

// The holes and the stitches that the move names are there.
pub spec fn Sketch.allows(self, move: Move) -> Bool {
  match move {
    :pierce(_) | :miss_leaf(_) => true
    :thread(pass) | :miss_hole(pass) => @has_holes_for(pass)
    :tug(stitch, :too_hard(damage)) => stitch < @stitches.size and @can_suffer(damage)
    :tug(stitch, _) => stitch < @stitches.size
  }
}

spec fn Sketch.with_state(self, at: Size, state: State) -> Sketch {
  require at < @stitches.size

  Sketch { ..self, stitches: @stitches.with_item_at(at, Stitch { ..@stitches[at], state }) }
}

spec fn torn_out(stitch: Stitch, hole: Size) -> Stitch {
  is_in_hole = stitch.pass.left == hole or stitch.pass.right == hole
  if is_in_hole and stitch.state.is_holding { Stitch { ..stitch, state: :torn } } else { stitch }
}

pub spec fn Sketch.after_damage(self, damage: Damage) -> Sketch {
  if not @can_suffer(damage) { return self }
  match damage {
    :snap(stitch) => @with_state(stitch, :snapped)
    :tear(hole) => Sketch {
      ..self,
      holes: @holes.with_item_at(hole, Hole { ..@holes[hole], is_torn: true }),
      stitches: @stitches.map(stitch => torn_out(stitch, hole)),
    }
  }
}

pub spec fn Sketch.after_move(self, move: Move) -> Sketch {
  if not @allows(move) { return self }
  match move {
    :pierce(spot) => Sketch { ..self, holes: @holes + [Hole { spot }] }
    :thread(pass) if @can_join(pass) => Sketch {
      ..self,
      stitches: @stitches + [Stitch { pass, state: :slack }],
    }
    :thread(pass) | :miss_hole(pass) => Sketch { ..self, loose_ends: @loose_ends + [pass] }
    :tug(stitch, :just_right) if @stitches[stitch].state == :slack => @with_state(stitch, :snug)
    :tug(_, :too_hard(damage)) => @after_damage(damage)
    :miss_leaf(_) | :tug(_, _) => self
  }
}

pub spec fn Sketch.after_all(self, damage: [Damage]) -> Sketch {
  claim result.holes.size == @holes.size and result.stitches.size == @stitches.size

  last = damage.last() else return self
  @after_all(damage[..damage.size - 1]).after_damage(last)
}

pub spec fn Sketch.after_trials(self, trials: [Trial]) -> Sketch {
  claim result.holes.size == @holes.size and result.stitches.size == @stitches.size

  last = trials.last() else return self
  @after_trials(trials[..trials.size - 1]).after_all(last.damage)
}

// What these moves make of a fresh leaf.
pub spec fn sewn(moves: [Move]) -> Sketch {
  last = moves.last() else return Sketch {}
  sewn(moves[..moves.size - 1]).after_move(last)
}

// Each move was allowed when its turn came.
pub spec fn are_possible(moves: [Move]) -> Bool {
  every at in 0..moves.size { sewn(moves[..at]).allows(moves[at]) }
}

// It has the same strands between the same holes, though some may have broken.
pub spec fn has_same_passes(before: Sketch, after: Sketch) -> Bool {
  after.loose_ends == before.loose_ends
    and after.stitches.size == before.stitches.size
    and every at, stitch in before.stitches { after.stitches[at].pass == stitch.pass }
}

proof fn trial_keeps_passes(sketch: Sketch, damage: [Damage]) {
  claim has_same_passes(sketch, sketch.after_all(damage))

  if not damage.is_empty() { trial_keeps_passes(sketch, damage[..damage.size - 1]) }
}

// The trials neither add a strand nor take one away.
pub proof fn trials_keep_passes(sketch: Sketch, trials: [Trial]) {
  claim has_same_passes(sketch, sketch.after_trials(trials))

  if trials.last() is some(last) {
    trials_keep_passes(sketch, trials[..trials.size - 1])
    trial_keeps_passes(sketch.after_trials(trials[..trials.size - 1]), last.damage)
  }
}
