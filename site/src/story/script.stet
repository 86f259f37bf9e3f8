// Retells a drill or a nest as a list of beats, for the page to play one after another.
import ../rules/drill { Drill }
import ../rules/family { Bird }
import ../rules/materials { Fiber }
import ../rules/moves { Move }
import ../rules/nest { Nest, Outcome }
import ../rules/seam { Seam }
import ../rules/sketch { Sketch, sewn, sketch_of }
import ../rules/trials { Trial }

pub type Action = move(Move) | trial(Trial) | lay | ending(Outcome) | rest

// `weight` is each chick's in grams, and is none while they're eggs.
pub data Brood { count: Int = 0, weight: Int? = none }

pub type Beat {
  pub readonly action: Action,
  pub readonly before: Seam,
  pub readonly after: Seam,
  pub readonly brood: Brood,
  // Her mother, if it's she who makes the move.
  pub readonly visitor: Bird?,
}
  // A move only names holes and stitches that are in the picture, and the picture changes by just
  // what the caption tells of.
  claim if @action is :move(move) { sketch_of(@before).allows(move) }
  claim sketch_of(@after) == after_action(sketch_of(@before), @action)

spec fn after_action(before: Sketch, action: Action) -> Sketch {
  match action {
    :move(move) => before.after_move(move)
    :trial(trial) => before.after_all(trial.damage)
    :lay | :ending(_) | :rest => before
  }
}

// Each beat takes up where the one before it left off.
spec fn is_unbroken(beats: [Beat]) -> Bool {
  every at in 1..beats.size { beats[at].before == beats[at - 1].after }
}

type Script { seam: Seam, brood: Brood = Brood {}, beats: List<Beat> = [] }
  claim is_unbroken(@beats) and (@beats.is_empty() or @beats[@beats.size - 1].after == @seam)

fn Script.add(edit self, action: Action, visitor: Bird? = none) {
  proved require if action is :move(move) { sketch_of(@seam).allows(move) }
  claim @beats
    == old @beats + [Beat { action, before: old @seam, after: @seam, brood: @brood, visitor }]
  claim @brood == old @brood and sketch_of(@seam) == after_action(sketch_of(old @seam), action)

  before = copy @seam
  match action {
    :move(move) => move.apply(edit @seam)
    :trial(trial) => trial.inflict(edit @seam)
    :lay | :ending(_) | :rest => {}
  }

  @beats.push(Beat { action, before, after: @seam, brood: @brood, visitor })
}

pub fn of_drill(drill: Drill) -> List<Beat> {
  var script = Script { seam: drill.prepared }
  for move in drill.moves { script.add(:move(move)) }
  script.add(:rest)
  script.beats
}

pub fn of_nest(nest: Nest) -> List<Beat> {
  // The show plays her moves on a fresh leaf, and arrives at the seams that are in the sampler.
  spec inspection = nest.moves.size
  claim result.size > inspection + 1 and is_unbroken(result)
  claim sketch_of(result[0].before) == Sketch {}
  claim every at, move in nest.moves { result[at].action == :move(move) }
  claim result[inspection].after == nest.cradle
  claim result[result.size - 1].after == nest.remains
  claim result[result.size - 1].action == :ending(nest.outcome)

  // Her mother makes the two moves of her stitch, and is in no other beat.
  claim every at, beat in result {
    beat.visitor
      == if nest.visit is some(visit) and visit.at <= at < visit.at + 2 {
        visit.mother
      } else {
        none
      }
  }

  // It shows no egg until she has inspected the cradle, and after that just as many as she laid.
  claim every at, beat in result {
    beat.brood.count == if at > inspection { nest.eggs } else { 0 }
  }

  var script = Script { seam: Seam() }
  for done, move in nest.moves {
    invariant sketch_of(script.seam) == sewn(nest.moves[..done])
    invariant script.beats.size == done and script.brood.count == 0
    invariant done == 0 or sketch_of(script.beats[0].before) == Sketch {}
    invariant every at, beat in script.beats {
      beat.action == :move(nest.moves[at])
        and beat.brood.count == 0
        and beat.visitor == nest.visitor_at(at)
    }

    script.add(:move(move), visitor: nest.visitor_at(done))
  }

  spec sewing = script.beats
  for done, trial in nest.trials {
    invariant sketch_of(script.seam) == sewn(nest.moves).after_trials(nest.trials[..done])
    invariant sewing.is_prefix_of(script.beats)
    invariant if done == 0 {
      script.beats.size == inspection and script.brood.count == 0
    } else {
      script.beats.size > inspection
        and script.brood.count == nest.eggs
        and script.beats[inspection].after == nest.cradle
        and sketch_of(script.beats[0].before) == Sketch {}
    }

    if trial.strain is :chicks(weight) { script.brood.weight = weight }
    script.add(:trial(trial))
    if trial.strain == :inspection and nest.eggs > 0 {
      script.brood.count = nest.eggs
      script.add(:lay)
    }
  }

  script.add(:ending(nest.outcome))
  script.beats
}

// Whether she made a move, and it went wrong.
pub fn Beat.is_blunder(self) -> Bool {
  :move(move) = @action else return false
  match move {
    :pierce(_) | :tug(_, :just_right) => false
    :thread(pass) => not @before.can_join(pass)
    else => true
  }
}

pub fn Beat.is_tug(self) -> Bool { @action is :move(:tug(_, _)) }

pub fn Beat.is_gust(self) -> Bool { @action is :trial(trial) and trial.strain == :gust }

pub fn Beat.outcome(self) -> Outcome? {
  if @action is :ending(outcome) { outcome } else { none }
}

// Each kind of fiber that she goes to the tray for in these beats.
pub fn fibers_fetched(beats: [Beat]) -> List<Fiber> {
  Fiber.all.filter(
    fiber => beats.any(
      beat => beat.action is :move(:thread(pass) | :miss_hole(pass)) and pass.strand.fiber == fiber
    )
  )
}
