// The goals of an apprenticeship, which each bird meets with nests of her own.
import ../rules/calendar { season_of }
import ../rules/family { Bird }
import ../rules/game { Game }
import ../rules/nest { Nest }

pub table Milestone | label: Str {
  first_try         | "First try"
  first_eggs        | "First eggs"
  first_flight      | "First flight"
  stormproof        | "Stormproof"
  masterpiece       | "Masterpiece"
}

// `strength` ends the words of a milestone that asks for a strong cradle.
fn Milestone.deed(self, strength: Str) -> Text {
  match self {
    :first_try => "sew her first nest"
    :first_eggs => "sew a nest that’s safe to lay in"
    :first_flight => "raise a brood until it flies"
    :stormproof => "raise a brood through a monsoon"
    :masterpiece => "raise four chicks in a monsoon, in a cradle that {strength}"
  }
}

pub fn Milestone.goal(self, bird: Bird) -> Text { @deed("holds {bird.standard} g") }

// The goal, as this nest met it. The wind may have weakened its cradle since she laid.
pub fn Milestone.feat(self, nest: Nest) -> Text { @deed("held {nest.capacity()} g when she laid") }

fn Milestone.is_met_by(self, bird: Bird, nest: Nest, turn: Size) -> Bool {
  match self {
    :first_try => true
    :first_eggs => nest.eggs > 0
    :first_flight => nest.fledglings() > 0
    :stormproof => nest.fledglings() > 0 and season_of(turn) == :monsoon
    :masterpiece => bird.is_masterpiece(nest, turn)
  }
}

fn Milestone.turn_reached(self, game: Game, bird: Bird) -> Size? {
  for turn in game.first_turn(bird)..game.end_turn(bird) {
    if @is_met_by(bird, game.sampler[turn], turn) { return turn }
  }

  none
}

spec fn Milestone.is_met_before(self, game: Game, bird: Bird, end: Size) -> Bool {
  require end <= game.turn()

  any turn in game.first_turn(bird)..end { @is_met_by(bird, game.sampler[turn], turn) }
}

spec fn Milestone.is_first_met_at(self, game: Game, turn: Size) -> Bool {
  bird = game.bird_at(turn)
  turn < game.turn()
    and @is_met_by(bird, game.sampler[turn], turn)
    and not @is_met_before(game, bird, turn)
}

// The greatest milestone that this turn's nest was the first of its bird's to reach.
pub fn earned(game: Game, turn: Size) -> Milestone? {
  claim if result is some(greatest) { greatest.is_first_met_at(game, turn) }
  claim every milestone: Milestone {
    if milestone.is_first_met_at(game, turn) {
      result is some(greatest) and Int(greatest) >= Int(milestone)
    }
  }

  (bird, nest) = (game.bird_at(turn), try game.sampler.get(turn))

  // Asking about this nest first spares each patch a search for a milestone that she never reached.
  Milestone.all.last_where(
    milestone => milestone.is_met_by(bird, nest, turn)
      and milestone.turn_reached(game, bird) == turn
  )
}

pub fn next(game: Game) -> Milestone? {
  claim every milestone: Milestone {
    spec is_met = milestone.is_met_before(game, game.bird(), game.turn())
    if result == milestone {
      not is_met
    } else {
      is_met or Int(milestone) > Int(result else :masterpiece)
    }
  }

  Milestone.all.first_where(milestone => milestone.turn_reached(game, game.bird()) is none)
}
