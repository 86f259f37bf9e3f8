import json
import ../fixtures/games { Setup, family_of, lucky_seed, read_game, steady_beak, suis_first_spring }
import ../fixtures/old_saves { suis_two_nests }
import ./game { Game }
import ./materials { Fiber }
import ./skills { Skills, uses }

fn fetched(moves: [Move]) -> List<Fiber> {
  moves.filter_map(move => if move is :thread(pass) | :miss_hole(pass) {
    pass.strand.fiber
  } else {
    none
  })
}

test "Darzi sews the tip of Sui's first nest with cotton, and Sui sews the rest" {
  var game = suis_first_spring().game()
  expect game.litter() == List.filled(3, Fiber.tinsel)
  nest = game.build_nest(lucky_seed)
  pass = nest.cradle.stitches[0].pass
  expect nest.visit == Visit { mother: :darzi, at: 12 }
  expect pass.strand.fiber == :cotton and nest.cradle.span(pass) == 32
  expect nest.cradle.stitches[0].state == :snug
  expect fetched(nest.own_moves()) == [:tinsel, :tinsel, :tinsel, :cotton, :cotton]
  expect uses(nest.own_moves(), :tightening) == 5
  expect game.skills == Skills(piercing: 9, threading: 13, tightening: 9)
  expect game.nests_of(:sui) == [nest] and game.nests_of(:darzi).size == 9
  expect json.try_decode<Game>(json.encode(game)) == game
}

test "Sui learns and remembers only what she did herself, and nothing of Darzi's changes" {
  before = suis_first_spring().game()
  var untugged = 0
  for seed in 0..200 {
    var game = copy before
    nest = game.build_nest(seed)
    visit = nest.visit else continue
    hers = nest.moves[visit.at + 2..]
    (threaded, tugged) = (fetched(hers).size, hers.count(move => move is :tug(_, _)))
    expect threaded <= 5 and (threaded == 0 or fetched(hers)[0] == :tinsel)
    expect game.skills.level(:threading) == 5 + 2 * min(threaded, 4)
    expect game.skills.level(:tightening) == 5 + min(tugged, 4)
    expect game.record().tally(:leaf(:teak)).tried == threaded
    expect game.record().tally(:fiber(:cotton)).tried == max(threaded - 3, 0)
    expect game.record_of(:darzi) == before.record_of(:darzi)
    expect game.skills_of(:darzi) == before.skills_of(:darzi)
    if tugged == 0 { untugged += 1 }
  }

  expect untugged > 0
}

// A bird with no nests, whose holes are always 32 mm apart. The garden keeps cotton on the tray.
fn newcomer(bird: Bird) -> Game { Setup { ..family_of(bird), skills: steady_beak }.game() }

test "each mother comes to just her own daughter's first three nests" (seed: u16) {
  (bird, mother) = each<(Bird, Bird?)>(
    (Bird.darzi, none),
    (Bird.sui, some(Bird.darzi)),
    (Bird.dhaga, some(Bird.sui)),
    (Bird.tanka, some(Bird.dhaga)),
  )
  var game = newcomer(bird)
  visitors = List.filled_by(5, at => game.build_nest(seed + at).visit?.mother)
  expect visitors == [mother, mother, mother, none, none]
}

test "she stays away from an empty tray, and that nest is still one of the three" {
  var game = newcomer(:sui)
  for _ in 0..4 { game.take_back(:cotton) }
  expect game.build_nest(1).visit is none
  game.leave_out(:cotton)
  expect List.filled_by(3, seed => game.build_nest(seed).visit is not none) == [true, true, false]
}

// Silk is the gaudier, so a bird with no record takes that first.
test "she goes by the record that she retired with, and her daughter by her own" {
  tray: List<Fiber> = [:silk, :cotton, :grass]
  var game = Setup { ..suis_first_spring(), tray, skills: steady_beak }.game()
  nest = game.build_nest(each(0..4))
  expect fetched(nest.moves) == [:cotton, :tinsel, :tinsel, :tinsel, :silk, :silk]
}

test "in a game that was saved with two nests of Sui's, Darzi comes to the third alone" {
  var game = read_game(suis_two_nests)
  third = game.build_nest(13)
  expect third.cradle.span(third.cradle.stitches[0].pass) == 32
  _ = game.build_nest(13)
  expect game.nests_of(:sui).map(nest => nest.visit?.mother) == [none, none, Bird.darzi, none]
}
