import ../rules/game { Game }
import ../rules/skills { Skill }

test "a retelling arrives at the same seams as the nest that it tells of" {
  seed = each(0..4)
  var game = Game()
  for turn in 0..9 {
    for skill in Skill.all { _ = game.practice(skill, seed) }
    nest = game.build_nest(seed * 10 + turn)
    beats = of_nest(nest)
    expect beats[nest.moves.size].after == nest.cradle and beats.last()?.after == nest.remains
    expect beats[..=nest.moves.size].all(beat => beat.brood.count == 0)
    expect beats.last()?.brood.count == nest.eggs
  }
}
