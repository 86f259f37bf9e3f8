import ../fixtures/games { Setup, family_of, grown, year_ending_in }
import ../fixtures/situations { monsoon, spring }
import ../rules/family { Bird }
import ../rules/garden { Planting }
import ../rules/nest { Nest }

const eyeing_teak = "She’s eyeing that teak leaf. Let her sew when you’re ready."
const tougher_leaf_now = "She has a tougher leaf now. Plant cotton in place of the turmeric."
const none_to_spare = "She’ll run out of strands, and there are none to spare this season. She can still learn by trying."

test "the welcome ends with what to plant" {
  expect advice_text(Game())
    .ends_with("badly at first. Almond and cotton would suit the empty pots.")
}

test "advice follows what the player has left undone" {
  var game = Game()
  game.plant(2, :teak)
  expect advice_text(game).starts_with("There’s an empty pot.")
  game.plant(3, :cotton)
  game.take_back(:grass)
  expect advice_text(game).starts_with("She’ll run out of strands")
  game.leave_out(:grass)
  _ = game.practice(:piercing, 1)
  expect advice_text(game) == "There’s still time to practice, and her threading could use it."
}

test "a fiber is only warned of when the wind can snap it" {
  var game = Game()
  expect on_fiber(game) is none
  _ = game.build_nest(1)
  for pot in 2..4 { game.plant(pot, :teak) }
  expect advice_text(game)
    == "She’ll reach for grass, which this wind can snap. Leave out less of it, and offer her cotton."
}

test "an empty pot is for almond, and then for cotton once there's a tough seedling" {
  var game = Game()
  game.leave_out(:cotton)
  expect advice_text(game) == "There’s an empty pot. Plant almond, for a tougher leaf."
  game.plant(each(2, 3), each(Plant.almond, :teak))
  expect advice_text(game) == "There’s an empty pot. Plant cotton, for a sound thread."
}

test "a garden of nothing but leaves is warned of, and keeps her only grown leaf" {
  var game = Game()
  for pot in 2..4 { game.plant(pot, :almond) }
  game.plant(1, :teak)
  expect advice_text(game)
    == "Nothing in the garden gives fiber. Plant cotton in place of the almond."
  for pot in 2..4 { game.plant(pot, :teak) }
  expect advice_text(game)
    == "Nothing in the garden gives fiber. Plant cotton in place of the teak."
  game.plant(3, :turmeric)
  expect advice_text(game)
    == "Nothing in the garden gives fiber. Plant cotton in place of the turmeric."
}

test "a weak fiber isn't warned of when she can't do without it" {
  expect advice_text(monsoon([:cotton, :cotton, :grass], spare: [:grass])) == eyeing_teak
  expect advice_text(monsoon([:cotton, :cotton, :grass], spare: [:grass], mornings_left: 1))
    == "There’s still time to practice, and her piercing could use it."
}

test "another bundle is asked for, even if only a weak one is spare" {
  expect advice_text(monsoon([:cotton, :cotton], spare: [:grass]))
    == "She’ll run out of strands before she’s done. Leave out a bundle of grass."
}

test "the bundle to leave out is the strongest that's spare, and not the one just taken back" {
  var game = Game()
  for pot in 2..4 { game.plant(pot, :cotton) }
  game.take_back(:grass)
  expect advice_text(game)
    == "She’ll run out of strands before she’s done. Leave out a bundle of cotton."
  expect advice_text(monsoon([:cotton], spare: [:grass, :silk, :cotton]))
    .ends_with("Leave out a bundle of spider silk.")
}

test "a weak bundle that she doesn't need is taken back, with nothing in its place" {
  var game = monsoon([:cotton, :cotton, :grass, :grass], spare: [:grass])
  expect advice_text(game)
    == "She’ll reach for grass, which this wind can snap. Leave out less of it."
  game.take_back(:grass)
  expect advice_text(game) == eyeing_teak
}

test "a bundle is taken back if that leaves just enough strands" {
  // She'll try 16 stitches, which is exactly four bundles.
  var game = monsoon([:cotton, :cotton, :cotton, :grass, :grass], threading: 75)
  expect advice_text(game).ends_with("Leave out less of it.")
  game.take_back(:grass)
  expect advice_text(game) == eyeing_teak
}

test "her favorite isn't warned of when the player has nothing stronger" {
  expect advice_text(monsoon(List.filled(5, Fiber.cotton), spare: [:cotton, :grass])) == eyeing_teak
}

test "a fiber that outlasts the wind isn't warned of, even if a stronger is spare" {
  var game =
    monsoon(List.filled(4, Fiber.cotton), spare: List.filled(4, Fiber.cotton) + [Fiber.silk])
  expect on_fiber(game) is some(:swap(:cotton, :silk))
  _ = game.build_nest(1)
  expect game.supplies.tray.size == 4 and on_fiber(game) is none
}

test "the fiber to offer her is the strongest that's spare" {
  expect advice_text(monsoon([:grass, :grass, :silk], spare: [:cotton]))
    == "She’ll reach for grass, which this wind can snap. Leave out less of it, and offer her cotton."
  expect advice_text(monsoon([:grass, :grass, :silk, :silk], spare: [:cotton]))
    .ends_with("offer her cotton.")
  expect advice_text(monsoon([:grass, :grass, :grass], spare: [:cotton, :silk, :grass]))
    == "She’ll reach for grass, which this wind can snap. Leave out less of it, and offer her spider silk."
}

test "with no bundles left, the last advice is that she'll run out" {
  var game = Game()
  game.plant(1, :jasmine)
  game.plant(2, :teak)
  game.plant(3, :almond)
  for fiber in copy game.supplies.basket { game.leave_out(fiber) }
  _ = game.build_nest(1)
  expect game.supplies.tray.is_empty() and game.supplies.basket.is_empty()
  for seed in 0..3 {
    expect advice_text(game).starts_with("There’s still time to practice")
    _ = game.practice(:piercing, seed)
  }

  expect advice_text(game) == none_to_spare
}

test "an empty basket only matters when the tray falls short" {
  expect advice_text(monsoon([:cotton, :grass])) == none_to_spare
  expect advice_text(monsoon([:cotton, :grass, :grass])) == eyeing_teak
}

test "with no warning about fiber, the advice goes on to her leaf" {
  var game =
    monsoon([:cotton, :cotton, :grass], spare: [:grass], let_down_by: :teak, first_pot: :turmeric)
  expect advice_text(game).starts_with("She trusts turmeric, though teak is tougher.")
  game.plant(0, :jasmine)
  expect advice_text(game) == eyeing_teak
}

test "cotton isn't warned of in turmeric, which tears before the cotton can snap" {
  var game =
    monsoon(List.filled(3, Fiber.cotton), spare: [:silk], let_down_by: :teak, first_pot: :turmeric)
  expect advice_text(game).starts_with("She trusts turmeric, though teak is tougher.")
  game.plant(0, :jasmine)
  expect advice_text(game).starts_with("She’ll reach for cotton, which this wind can snap.")
}

test "once she has practiced, a garden with no tough plant is told to grow almond" {
  var game = Game()
  for pot in 2..4 { game.plant(pot, :cotton) }
  for seed in 0..3 {
    expect advice_text(game).starts_with("There’s still time to practice")
    _ = game.practice(:piercing, seed)
  }

  expect advice_text(game)
    == "Turmeric often tears in a gale. Plant almond in place of the lemongrass."
  game.plant(1, :almond)
  expect advice_text(game) == "She’s eyeing that turmeric leaf. Let her sew when you’re ready."
}

test "almond takes the place of spare turmeric, or else of lemongrass, jasmine or cotton" {
  (second, third, spare) = each(
    (Plant.lemongrass, Plant.turmeric, "turmeric"),
    (Plant.jasmine, Plant.lemongrass, "lemongrass"),
    (Plant.cotton, Plant.jasmine, "jasmine"),
    (Plant.cotton, Plant.cotton, "cotton"),
  )
  expect advice_text(spring(grown([:cotton, second, third, :turmeric])))
    == "Turmeric often tears in a gale. Plant almond in place of the {spare}."
}

test "turmeric makes way for cotton once a tough plant is grown, until she's a master" {
  pots = grown([:turmeric, :lemongrass, :almond, :cotton])
  expect advice_text(spring(pots)) == tougher_leaf_now
  expect advice_text(spring(pots, mornings_left: 1)).starts_with("There’s still time to practice")
  expect advice_text(spring(pots, is_master: true))
    == "She’s eyeing that almond leaf. Let her sew when you’re ready."
}

test "so does a seedling of turmeric, though grown turmeric stays beside a tough seedling" {
  others = grown([:lemongrass, :cotton, :teak])
  expect advice_text(spring(others + [Planting { plant: :turmeric, seasons_left: 1 }]))
    == tougher_leaf_now
  young_teak = Planting { plant: :teak, seasons_left: 1 }
  expect advice_text(spring(grown([:turmeric, :turmeric, :cotton]) + [young_teak]))
    == "She’s eyeing that turmeric leaf. Let her sew when you’re ready."
}

test "the way to mastery comes before the news that she'll run out, and a master hears only that" {
  (third, start) = each((Plant.cotton, "Turmeric often tears"), (Plant.teak, "She has a tougher"))
  pots = grown([:turmeric, :lemongrass, third, :cotton])
  expect advice_text(spring(pots, tray: [])).starts_with(start)
  expect advice_text(spring(pots, tray: [], is_master: true)) == none_to_spare
}

const eyeing_almond = "She’s eyeing that almond leaf. Let her sew when you’re ready."
const teak_and_jasmine = "Her masterpiece calls for teak and jasmine."

// It's spring, and no mornings are left.
fn spring_of(
  bird: Bird,
  her_nests: List<Nest> = [],
  plants: [Plant] = [:almond, :lemongrass, :cotton, :cotton],
) -> Game {
  Setup { ..family_of(bird, her_nests: her_nests), pots: grown(plants), mornings_left: 0 }.game()
}

test "Dhaga and Tanka are said to need teak and jasmine until both are planted" {
  var game = spring_of(each(Bird.dhaga, :tanka))
  (first, second) = each((Plant.teak, Plant.jasmine), (Plant.jasmine, Plant.teak))
  expect advice_text(game) == "{eyeing_almond} {teak_and_jasmine}"
  game.plant(1, first)
  expect advice_text(game) == "{eyeing_almond} {teak_and_jasmine}"
  game.plant(2, second)
  expect advice_text(game) == eyeing_almond
}

test "that's never said of Sui, or of a master" {
  expect advice_text(spring_of(:sui)) == eyeing_almond
  expect advice_text(spring_of(:dhaga, her_nests: year_ending_in(139))).ends_with(teak_and_jasmine)
  expect advice_text(spring_of(:dhaga, her_nests: year_ending_in(140))) == eyeing_almond
}

test "it's added to the news that she'll run out, but to no earlier advice" {
  var game = Setup { ..family_of(:dhaga), tray: [], mornings_left: 0 }.game()
  expect advice_text(game).ends_with("Leave out a bundle of spider silk.")
  game.leave_out(:silk)
  expect advice_text(game) == "{none_to_spare} {teak_and_jasmine}"
}

test "a daughter is advised as no master, though her mother was one" {
  expect advice_text(spring_of(:sui, plants: [:turmeric, :lemongrass, :almond, :cotton]))
    == tougher_leaf_now
}
