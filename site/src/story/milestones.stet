// The goals of the apprenticeship, each of which is met by a nest.
import ../rules/calendar { season_of }
import ../rules/nest { Nest }

pub table Milestone | label: Str     | goal: Str {
  first_try         | "First try"    | "sew her first nest"
  first_eggs        | "First eggs"   | "sew a nest that’s safe to lay in"
  first_flight      | "First flight" | "raise a brood until it flies"
  stormproof        | "Stormproof"   | "raise a brood through a monsoon"
  masterpiece       | "Masterpiece"  | "raise four chicks in a monsoon, in a cradle that holds 100 g"
}

fn Milestone.is_met_by(self, nest: Nest, turn: Size) -> Bool {
  match self {
    :first_try => true
    :first_eggs => nest.eggs > 0
    :first_flight => nest.fledglings() > 0
    :stormproof => nest.fledglings() > 0 and season_of(turn) == :monsoon
    :masterpiece => nest.fledglings() == 4 and season_of(turn) == :monsoon
  }
}

fn Milestone.turn_reached(self, sampler: [Nest]) -> Size? {
  for turn, nest in sampler {
    if @is_met_by(nest, turn) { return turn }
  }

  none
}

// The greatest milestone that this turn's nest was the first to reach.
pub fn earned(sampler: [Nest], turn: Size) -> Milestone? {
  Milestone.all.last_where(milestone => milestone.turn_reached(sampler) == turn)
}

pub fn next(sampler: [Nest]) -> Milestone? {
  Milestone.all.first_where(milestone => milestone.turn_reached(sampler) is none)
}

pub fn is_master(sampler: [Nest]) -> Bool {
  Milestone.masterpiece.turn_reached(sampler) is not none
}
