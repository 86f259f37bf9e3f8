// The four birds, and what each must sew before she can hand the needle down.
import json { Json }
import ./calendar { season_of }
import ./nest { Nest }
import ./skills { Skill, Skills }

// Each is the mother of the next. `standard` is what her masterpiece must hold, in grams.
pub table Bird | label: Str | standard: Int {
  darzi        | "Darzi"    | 100
  sui          | "Sui"      | 120
  dhaga        | "Dhaga"    | 140
  tanka        | "Tanka"    | 160
}

pub fn Bird.daughter(self) -> Bird? { Bird.all.get(Int(self) + 1) }

// All that a masterpiece takes, apart from its strength.
pub fn is_full_monsoon_brood(nest: Nest, turn: Size) -> Bool {
  nest.fledglings() == 4 and season_of(turn) == :monsoon
}

pub fn Bird.is_masterpiece(self, nest: Nest, turn: Size) -> Bool {
  is_full_monsoon_brood(nest, turn) and nest.capacity() >= @standard
}

// A mother retired with these skills, and a daughter with this gift sews from this turn on.
pub data Handover is Json { turn: Size, final_skills: Skills, gift: Skill }

// Each mother had the turns since the handover before hers, and made a masterpiece in one of them.
pub fn is_line_of_masters(handovers: [Handover], sampler: [Nest]) -> Bool {
  handovers.size < Bird.all.size and every at, handover in handovers {
    start = if at == 0 { 0 } else { handovers[at - 1].turn }
    handover.turn <= sampler.size
      and any turn in start..handover.turn { Bird.all[at].is_masterpiece(sampler[turn], turn) }
  }
}

// Before there were daughters, a game had no handovers, and a masterpiece had no weight to reach.
pub proof fn old_games_are_as_they_were(sampler: [Nest], turn: Size) {
  require turn < sampler.size
  claim is_line_of_masters([], sampler)
  claim Bird.darzi.is_masterpiece(sampler[turn], turn)
    == (sampler[turn].fledglings() == 4 and turn % 3 == 2)
}
