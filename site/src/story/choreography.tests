import ../rules/moves { Move }
import ../rules/nest { Nest }
import ../rules/samples { all_rows, nest_of, rungs }
import ./captions
import ./script

test "a hole appears at the tip of her beak, at the moment that she strikes" {
  shot = Shot(script.of_nest(nest_of([1], :cotton)), 0)
  expect shot.seam(0.49).holes.is_empty() and shot.seam(0.5).holes.size == 1
  expect shot.pose(0.5).beak == Point(-16.0, 21.0)
}

test "she never jumps between one beat and the next" {
  beats = script.of_nest(nest_of(all_rows, :cotton))
  for at in 1..beats.size {
    expect Shot(beats, at).pose(0.0).beak == Shot(beats, at - 1).pose(1.0).beak
  }
}

// A saved game may have been edited, so these include moves that she'd never make.
test "any nest that can be read can be played to its end" (moves: List<Move>) {
  var work = rungs([1, 3, 5], :cotton)
  for move in moves {
    if move.fits(work.seam) { work.make(move) }
  }

  beats = script.of_nest(Nest(work, :teak, :summer, 1))
  for at, beat in beats {
    shot = Shot(beats, at)
    expect captions.caption(beat).ends_with(".")
    for time in [0.0, 0.4, 0.7, 1.0] {
      (seam, pouch) = (shot.seam(time), shot.pouch(time))
      paths = seam.stitches.map(stitch => pouch.stitch_path(seam, stitch))
        + seam.loose_ends.map(pass => pouch.loose_end_path(seam, pass))
        + [shot.pose(time).beak.svg(), shot.carried(time).map(it => it.1) else ""]
      expect not paths.any(path => path.contains("NaN"))
    }
  }
}
