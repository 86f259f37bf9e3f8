import ../rules/samples { all_rows, nest_of }
import ./script

test "a hole appears at the tip of her beak, at the moment that she strikes" {
  shot = Shot(script.of_nest(nest_of([1], :cotton)), 0)
  expect shot.seam(0.49).holes.is_empty() and shot.seam(0.5).holes.size == 1
  expect shot.pose(0.5).beak == Point(-16.0, 21.0)
}

test "she never jumps between one beat and the next" {
  beats = script.of_nest(nest_of(all_rows, :cotton))
  for at in 1..beats.size {
    expect Shot(beats, at).pose(0.0).beak == Shot(beats, at - 1).pose(1.0).beak
  }
}
