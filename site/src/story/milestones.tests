import ../fixtures/games { forebears_of, read_game, saved_family, year_ending_in }

fn ribbons(game: Game) -> List<Text> {
  List.filled_by(game.turn(), turn => earned(game, turn)?.label else "")
}

test "each bird earns the milestones afresh, by her own standard" {
  (earlier, handovers) = forebears_of(:sui)
  expect next(read_game(saved_family(earlier, handovers))) == Milestone.first_try

  close = read_game(saved_family(earlier + year_ending_in(119), handovers))
  expect ribbons(close)
    == ["First try", "First flight", "Masterpiece", "First try", "First flight", "Stormproof"]
  expect next(close) == Milestone.masterpiece

  master = read_game(saved_family(close.sampler + year_ending_in(120), handovers))
  expect ribbons(master) == ribbons(close) + ["", "", "Masterpiece"] and next(master) is none
}
