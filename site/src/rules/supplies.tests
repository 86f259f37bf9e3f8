test "the tray takes five bundles, and only ones that are in the basket" {
  var supplies = Supplies { basket: List.filled(7, Fiber.cotton), tray: [] }
  supplies.leave_out(:silk)
  for _ in 0..7 { supplies.leave_out(:cotton) }
  expect supplies.tray == List.filled(5, Fiber.cotton) and supplies.basket.size == 2
  supplies.take_back(:cotton)
  expect supplies.tray.size == 4 and supplies.basket.size == 3
}

test "a new season uses up the tray, and refills it from the basket and the harvest" {
  var supplies = Supplies { basket: [:silk], tray: [:silk, :silk, :grass] }
  supplies.restock([:grass, :grass])
  expect supplies == Supplies { basket: [:grass], tray: [:silk, :grass] }
}

test "she finds the litter and the tray, but not the basket" (seed: u16) {
  var rng = random.new(seed)
  strands = Supplies { basket: [:grass], tray: [:silk] }.strands(litter(1, false), edit rng)
  expect strands.map(strand => strand.fiber) == [:tinsel, :silk, :silk, :silk, :silk]
  expect strands[1..].all(strand => 32 <= strand.length <= 36)
}
