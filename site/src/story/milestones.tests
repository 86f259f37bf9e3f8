import ../fixtures/games { family_of, year_ending_in }

fn ribbons(game: Game) -> List<Text> {
  List.filled_by(game.turn(), turn => earned(game, turn)?.label else "")
}

test "each bird earns the milestones afresh, by her own standard" {
  expect next(family_of(:sui).game()) == Milestone.first_try

  close = family_of(:sui, her_nests: year_ending_in(119)).game()
  expect ribbons(close)
    == ["First try", "First flight", "Masterpiece", "First try", "First flight", "Stormproof"]
  expect next(close) == Milestone.masterpiece

  master = family_of(:sui, her_nests: year_ending_in(119) + year_ending_in(120)).game()
  expect ribbons(master) == ribbons(close) + ["", "", "Masterpiece"] and next(master) is none
}
