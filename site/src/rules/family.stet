// The four birds, and what each must sew before she can hand the needle down.
import json { Json }
import ./calendar { season_of }
import ./nest { Nest }
import ./skills { Skill, Skills }

// Each is the mother of the next. `standard` is what her masterpiece must hold, in grams.
pub table Bird | label: Str | standard: Int {
  darzi        | "Darzi"    | 100
  sui          | "Sui"      | 120
  dhaga        | "Dhaga"    | 140
  tanka        | "Tanka"    | 160
}

pub Bird is Json

pub fn Bird.daughter(self) -> Bird? { Bird.all.get(Int(self) + 1) }

pub fn Bird.mother(self) -> Bird? { Bird.all.get(Int(self) - 1) }

// Her mother comes to this many of an apprentice's nests.
pub const visited_nests = 3

// All that a masterpiece takes, apart from its strength.
pub fn is_full_monsoon_brood(nest: Nest, turn: Size) -> Bool {
  nest.fledglings() == 4 and season_of(turn) == :monsoon
}

pub fn Bird.is_masterpiece(self, nest: Nest, turn: Size) -> Bool {
  is_full_monsoon_brood(nest, turn) and nest.capacity() >= @standard
}

// A mother retired with these skills, and a daughter with this gift sews from this turn on.
pub data Handover is Json { turn: Size, final_skills: Skills, gift: Skill }

// Each mother had the turns since the handover before hers, and made a masterpiece in one of them.
pub fn is_line_of_masters(handovers: [Handover], sampler: [Nest]) -> Bool {
  handovers.size < Bird.all.size and every at, handover in handovers {
    start = if at == 0 { 0 } else { handovers[at - 1].turn }
    handover.turn <= sampler.size
      and any turn in start..handover.turn { Bird.all[at].is_masterpiece(sampler[turn], turn) }
  }
}

// A mother came only to her own daughter's first nests, which follow her handover.
pub fn are_visits_due(handovers: [Handover], sampler: [Nest]) -> Bool {
  every turn, nest in sampler {
    nest.visit is not some(visit) or is_due(visit.mother, turn, handovers)
  }
}

fn is_due(mother: Bird, turn: Size, handovers: [Handover]) -> Bool {
  handover = handovers.get(Int(mother)) else return false
  if handovers.get(Int(mother) + 1) is some(next) and next.turn <= turn { return false }
  0 <= turn - handover.turn < visited_nests
}

// Before there were daughters, a game had no handovers, and a masterpiece had no weight to reach.
pub proof fn old_games_are_as_they_were(sampler: [Nest], turn: Size) {
  require turn < sampler.size
  claim is_line_of_masters([], sampler)
  claim Bird.darzi.is_masterpiece(sampler[turn], turn)
    == (sampler[turn].fledglings() == 4 and turn % 3 == 2)
}

// Before there were visits, no nest had one.
pub proof fn old_families_are_as_they_were(handovers: [Handover], sampler: [Nest]) {
  require every nest in sampler { nest.visit is none }
  claim are_visits_due(handovers, sampler)
  claim every nest in sampler { nest.own_stitches() == nest.remains.stitches }
}
