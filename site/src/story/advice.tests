test "advice follows what the player has left undone" {
  var game = Game()
  game.plant(2, :teak)
  expect advice(game).starts_with("There’s an empty pot.")
  game.plant(3, :cotton)
  game.take_back(:grass)
  expect advice(game).starts_with("She’ll run out of strands")
  game.leave_out(:grass)
  _ = game.practice(:piercing, 1)
  expect advice(game) == "There’s still time to practice, and her threading could use it."
}

test "a fiber is only warned of when the wind can snap it" {
  var game = Game()
  expect on_fiber(game) is none
  _ = game.build_nest(1)
  expect on_fiber(game)
    == "She’ll reach for grass, which this wind can snap. Leave out less of it, and offer her cotton."
}

test "a garden of nothing but leaves is warned of" {
  var game = Game()
  for bed in 1..4 { game.plant(bed, :almond) }
  expect advice(game).starts_with("Nothing in the garden gives fiber.")
}
