// What it means for a nest to be sewn by her record, from the strands that were there. None of this
// runs in the page.
import ./materials { Strand }
import ./moves { Move }
import ./record { Record }
import ./seam { Pass, Seam }
import ./sketch { sewn }

// What she has to choose from as she begins a nest, and what she goes by.
pub spec data Offer { strands: List<Strand>, record: Record, can_measure: Bool }

pub spec fn times_fetched(moves: [Move], strand: Strand) -> Int {
  moves.count(move => move is :thread(pass) | :miss_hole(pass) and pass.strand == strand)
}

// The earlier moves haven't used up the strand, and if she can measure, it will reach.
pub spec fn Offer.is_open(self, earlier: [Move], pass: Pass) -> Bool {
  times_fetched(earlier, pass.strand) < @strands.count_of(pass.strand)
    and (not @can_measure or sewn(earlier).can_join(pass))
}

pub spec fn Offer.is_first_choice(self, earlier: [Move], pass: Pass) -> Bool {
  @is_open(earlier, pass) and every strand in @strands {
    if @is_open(earlier, Pass { ..pass, strand }) {
      @record.prefers_fiber(pass.strand.fiber, strand.fiber)
    }
  }
}

// Each time that she fetched a strand, it was her first choice of those that were open to her.
pub spec fn Offer.accounts_for(self, moves: [Move]) -> Bool {
  every at in 0..moves.size {
    if moves[at] is :thread(pass) | :miss_hole(pass) { @is_first_choice(moves[..at], pass) }
  }
}
