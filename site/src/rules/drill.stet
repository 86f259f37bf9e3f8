// A morning's practice of one skill. The player prepares a scrap leaf so that she needs no other.
import ./beak { Beak, ideal_spot }
import ./materials { Leaf, Strand }
import ./moves { Move }
import ./seam { Pass, Seam, Side }
import ./sketch { sketch_of }
import ./skills { Skill, skill_of }

pub const scrap_leaf = Leaf.turmeric
const tries = 4

pub type Drill {
  pub readonly skill: Skill,
  pub readonly prepared: Seam,
  pub readonly moves: List<Move>,
}
  // The scrap already has every hole and stitch that she'll need.
  claim every move in @moves { sketch_of(@prepared).allows(move) }

pub fn Drill.new(skill: Skill, edit beak: Beak) -> Drill {
  claim result.moves.size == tries and every move in result.moves { skill_of(move) == skill }

  prepared = prepare(skill)
  var seam = copy prepared, moves = List<Move>()
  for at in 0..tries {
    move = match skill {
      :piercing => beak.peck(Side.all[at % 2], at + 1)
      :threading => beak.thread(practice_pass(at))
      :tightening => beak.tug(seam, at)
    }

    move.apply(edit seam)
    moves.push(move)
  }

  Drill { skill, prepared, moves }
}

fn prepare(skill: Skill) -> Seam {
  claim if skill != :piercing {
    every at in 0..tries { result.has_holes_for(practice_pass(at)) }
  }

  claim if skill == :tightening { result.stitches.size == tries }

  var seam = Seam()
  if skill == :piercing { return seam }
  for at in 0..tries {
    for side in Side.all { seam.pierce(ideal_spot(side, at + 1)) }
    if skill == :tightening { seam.thread(practice_pass(at)) }
  }

  seam
}

fn practice_pass(at: Size) -> Pass {
  Pass { strand: Strand { fiber: :cotton, length: 40 }, left: 2 * at, right: 2 * at + 1 }
}
