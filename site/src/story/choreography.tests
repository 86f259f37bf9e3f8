import ../fixtures/nests { all_rows, nest_of, rungs, visited_nest }
import ../rules/moves { Move }
import ../rules/nest { Nest }
import ./captions
import ./script

test "a hole appears at the tip of her beak, at the moment that she strikes" {
  shot = Shot(script.of_nest(nest_of([1], :cotton)), 0)
  expect shot.seam(0.49).holes.is_empty() and shot.seam(0.5).holes.size == 1
  expect shot.pose(0.5).beak == Point(-16.0, 21.0)
}

test "she never jumps between one beat and the next" {
  beats = script.of_nest(each(nest_of(all_rows, :cotton), visited_nest(:darzi)))
  for at in 1..beats.size {
    expect Shot(beats, at).pose(0.0).beak == Shot(beats, at - 1).pose(1.0).beak
  }
}

test "her mother flies in from outside the picture, sews while she watches, and flies out again" {
  beats = script.of_nest(visited_nest(:darzi))
  (threading, tugging) = (Shot(beats, 4), Shot(beats, 5))
  expect threading.visitors_pose(0.0) == arriving and tugging.visitors_pose(1.0) == gone
  expect threading.visitors_pose(0.6)?.beak == Point(-16.0, 77.0)
  expect threading.visitors_pose(1.0)?.beak == tugging.visitors_pose(0.0)?.beak
  expect threading.pose(0.6) == watching and tugging.pose(0.5) == watching
  expect threading.carried(0.3) == (Fiber.cotton, dangling(at_the_tray.beak, 36.0 * 0.7))
  for at in 0..beats.size {
    expect (Shot(beats, at).visitors_pose(0.5) is not none) == (at is 4 | 5)
  }
}

// A saved game may have been edited, so these include moves that she'd never make.
test "any nest that can be read can be played to its end" (moves: List<Move>) {
  var work = rungs([1, 3, 5], :cotton)
  for move in moves {
    if move.fits(work.seam) { work.make(move) }
  }

  beats = script.of_nest(Nest(work, :teak, :summer, 1))
  for at, beat in beats {
    shot = Shot(beats, at)
    expect captions.caption(beat).ends_with(".")
    for time in [0.0, 0.4, 0.7, 1.0] {
      (seam, pouch) = (shot.seam(time), shot.pouch(time))
      paths = seam.stitches.map(stitch => pouch.stitch_path(seam, stitch))
        + seam.loose_ends.map(pass => pouch.loose_end_path(seam, pass))
        + [shot.pose(time).beak.svg(), shot.carried(time).map(it => it.1) else ""]
      expect not paths.any(path => path.contains("NaN"))
    }
  }
}
