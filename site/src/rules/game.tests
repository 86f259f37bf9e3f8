import ../fixtures/games { master }
import ../fixtures/nests { all_rows, nest_of }
import ./seam { Seam }
import ./skills { Level }
import ./strength { grip, weak_point }
import ./supplies { garden_fibers }

fn levels(game: Game) -> List<Int> { Skill.all.map(skill => Int(game.skills.level(skill))) }

test "a season has three mornings of practice, which leave her record alone" {
  var game = Game()
  for seed in 0..3 { expect game.practice(:threading, seed) is not none }
  expect game.practice(:piercing, 3) is none
  expect levels(game) == [5, 28, 5] and game.record() == Record()
  _ = game.build_nest(1)
  expect game.mornings_left == 3 and game.season() == :summer
}

test "she moves to a new leaf once it has grown, since she has never seen it fail" {
  var game = Game()
  game.plant(2, :almond)
  for seed in 0..3 { _ = game.build_nest(seed) }
  expect game.sampler.map(nest => nest.leaf) == [:turmeric, :turmeric, :almond]
}

fn master_with(sampler: List<Nest>) -> Game { Game { ..Game(), skills: master, sampler } }

test "she sews by what her earlier nests taught her, even when it's wrong" {
  // Cotton is the stronger, but here it failed her and grass didn't.
  cotton = nest_of([1, 3, 5], :cotton, leaf: :turmeric)
  var game = master_with([nest_of([0], :noodle), nest_of(all_rows, :grass), cotton, cotton])
  game.leave_out(:cotton)
  fibers = game.build_nest(1).cradle.stitches.map(stitch => stitch.pass.strand.fiber)
  expect fibers == List.filled(8, Fiber.grass) + [Fiber.noodle] + List.filled(4, Fiber.cotton)
}

test "cotton is long enough for crosses, so four bundles make a master's sixteen stitches" {
  supplies =
    json.decode<Supplies>(`{"basket": [], "tray": ["cotton", "cotton", "cotton", "cotton"]}`)
  var game = Game { ..master_with([nest_of([0], :tinsel)]), supplies }
  fibers = game.build_nest(each(0..8)).cradle.stitches.map(stitch => stitch.pass.strand.fiber)
  expect fibers == List.filled(16, Fiber.cotton)
}

// Mending is the risk here, since it makes her try more stitches than the tray counts.
test "no cradle holds more than the tray said it could" (
  levels: (Level, Level, Level),
  silk: Bool,
  seed: u16,
) {
  tray = List.filled(5, if silk { Fiber.silk } else { Fiber.cotton })
  var game = Game {
    ..Game(),
    skills: Skills(piercing: levels.0, threading: levels.1, tightening: levels.2),
    supplies: json.decode<Supplies>(json.fill(`{"basket": [], "tray": ?}`, tray)),
  }

  promised = game.best_capacity()
  nest = game.build_nest(seed)
  expect nest.capacity() <= promised
  expect nest.cradle.holding() <= [6, 11, 16][[50, 75].count(level => levels.1 >= level)]
}

test "a master who has strands to fit sews just what the tray said" {
  var game = master_with([nest_of([0], :tinsel)])
  for _ in 0..2 { game.leave_out(:cotton) }
  expect game.best_capacity() == 8 * 7 + 8 * 5 and game.build_nest(each(0..4)).capacity() == 96
}

test "each nest meets its own season's wind" {
  (turn, is_calm) = each((2, false), (3, true))
  var game = master_with(List.filled(turn, nest_of([], :grass)))
  nest = game.build_nest(1)
  expect (nest.remains == nest.cradle) == is_calm
}

// Grows the strong materials, leaves out the best of them, and drills her weakest skill.
fn play_well(seasons: Int, seed: Int) -> Game {
  var game = Game()
  game.plant(2, :teak)
  game.plant(3, :cotton)
  for turn in 0..seasons {
    if turn == 4 { game.plant(0, :jasmine) }
    if turn == 5 { game.plant(1, :cotton) }
    for fiber in copy game.supplies.tray { game.take_back(fiber) }
    for fiber in reverse garden_fibers {
      for _ in 0..(if game.skills.has(:zigzag) { 3 } else { 1 }) { game.leave_out(fiber) }
    }

    for _ in 0..3 {
      _ = game.practice(Skill.all.min_by(skill => game.skills.level(skill)) else :piercing, seed)
    }

    _ = game.build_nest(seed * 100 + turn)
  }

  game
}

test "a game reads back from its saved text" {
  game = play_well(9, 1)
  expect json.try_decode<Game>(json.encode(game)) == game
}

test "good care takes her from a disaster to four chicks in a monsoon" {
  sampler = play_well(15, each(0..8)).sampler
  expect sampler[0].outcome == :abandoned and sampler[14].fledglings() == 4
}

test "a trial breaks only stitches that can't bear it, and only a gust spares any" (seed: u16) {
  for turn, nest in play_well(6, seed).sampler {
    var seam = Seam()
    for move in nest.moves { move.apply(edit seam) }
    for trial in nest.trials {
      pull = match trial.strain {
        :inspection => 2
        :gust => calendar.season_of(turn).wind
        :chicks(weight) => (9 + nest.eggs * weight).ceil_div(seam.holding())
      }

      for damage in trial.damage {
        expect too_weak(seam, nest.leaf, pull).any(at => weak_point(seam, nest.leaf, at) == damage)
        seam.suffer(damage)
      }

      expect trial.strain == :gust or too_weak(seam, nest.leaf, pull).is_empty()
    }
  }
}

// The positions of the stitches that are holding, and can't bear this many grams.
fn too_weak(seam: Seam, leaf: Leaf, pull: Int) -> List<Size> {
  var found = List<Size>()
  for at, stitch in seam.stitches {
    if stitch.state.is_holding and grip(seam, leaf, stitch) < pull { found.push(at) }
  }

  found
}

test "she sews the leaf that she chose, so a hard one turns more of her pecks aside" {
  var misses = List<Int>()
  for plant in [Plant.turmeric, :teak] {
    var game = Game()
    game.plant(2, plant)
    for _ in 0..4 { game.garden.grow() }
    misses.push(List.filled_by(30, seed => seed).sum(seed => {
      var fresh = copy game
      fresh.build_nest(seed).moves.count(move => move is :miss_leaf(_))
    }))
  }

  expect misses[0] < misses[1]
}
