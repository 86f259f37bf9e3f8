// Sews a saved nest again, to check that its seams are what its moves and its trials made.
import ./moves { Move }
import ./seam { Seam }
import ./sketch { are_possible, sewn, sketch_of }
import ./trials { Trial }

// The cradle is what her moves made, less what broke in the first trial. The remains are what the
// other trials left of it. No move and no damage names a hole or a stitch that isn't there.
pub spec fn is_history_of(moves: [Move], trials: [Trial], cradle: Seam, remains: Seam) -> Bool {
  are_possible(moves)
    and trials.size > 0
    and sketch_of(cradle) == sewn(moves).after_trials(trials[..1])
    and sketch_of(remains) == sewn(moves).after_trials(trials)
    and every trial in trials {
      every damage in trial.damage { cradle.can_suffer(damage) }
    }
}

pub fn retraces(moves: [Move], trials: [Trial], cradle: Seam, remains: Seam) -> Bool {
  claim result == is_history_of(moves, trials, cradle, remains)
  claim never panics
  claim terminates

  var seam = Seam()
  for at, move in moves {
    // A move adds at most one thing to the seam, so its lists can't fill up.
    invariant seam.holes.size + seam.stitches.size + seam.loose_ends.size <= at
    invariant sketch_of(seam) == sewn(moves[..at]) and are_possible(moves[..at])

    if not move.fits(seam) { return false }
    move.apply(edit seam)
  }

  for at, trial in trials {
    invariant sketch_of(seam) == sewn(moves).after_trials(trials[..at])
    invariant at == 0 or sketch_of(cradle) == sewn(moves).after_trials(trials[..1])

    trial.inflict(edit seam)
    if at == 0 and seam != cradle { return false }
  }

  not trials.is_empty()
    and seam == remains
    and trials.all(trial => trial.damage.all(damage => cradle.can_suffer(damage)))
}
