test "a plant gives nothing until it has grown" {
  var garden = Garden()
  garden.plant(2, :almond)
  garden.plant(3, :jasmine)
  garden.grow()
  expect garden.leaves() == [:turmeric] and garden.harvest() == [:grass, :grass, :grass]
  garden.grow()
  expect garden.leaves() == [:turmeric, :almond]
  expect garden.harvest() == [:grass, :grass, :grass, :silk]
}

test "the only grown leaves can't be dug up, even with a seedling on the way" {
  var garden = Garden()
  garden.plant(2, :turmeric)
  garden.plant(0, :cotton)
  expect garden.pots[0] == Planting { plant: :turmeric }
  garden.grow()
  garden.plant(0, :cotton)
  expect garden.pots[0] == Planting { plant: :cotton, seasons_left: 2 }
}
