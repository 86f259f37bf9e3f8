// What happens when a saved game is read, whether the page wrote it or somebody edited it.
import json
import ../fixtures/games { handover_at, under_way, year_ending_in }
import ../fixtures/nests { all_rows, nest_of, visited_nest }
import ../fixtures/old_saves { five_seasons, suis_two_nests, wide_gap }
import ./calendar { Season }
import ./family { Bird }
import ./game { Game }
import ./materials { Fiber, Leaf }
import ./nest { Nest, Outcome }

// A game from before there were daughters is written back with only this added.
fn with_no_handovers(saved: Str) -> Text {
  (saved.trim().strip_suffix("}") else panic("that isn't a game")) + `,"handovers":[]}`
}

test "a game that an earlier version saved still reads, with a nest of each outcome" {
  game = json.decode<Game>(five_seasons)
  outcomes = game.sampler.map(nest => nest.outcome)
  expect outcomes == [:abandoned, :abandoned, :blown_open, :outgrown, :fledged]
  expect json.encode(game) == with_no_handovers(five_seasons)
}

test "a game still reads if an earlier version let her lay beside a gap that's just too wide" {
  game = json.decode<Game>(wide_gap)
  expect game.sampler[4].outcome == :fledged and json.encode(game) == with_no_handovers(wide_gap)
}

test "a family that was saved before there were visits reads with none, and is written as it was" {
  game = json.decode<Game>(suis_two_nests)
  expect game.nests_of(:sui).size == 2 and game.sampler.all(nest => nest.visit is none)
  expect json.encode(game) == suis_two_nests.trim()
}

// Whether a nest reads back after the first `honest` in its text has been changed to `forged`.
fn reads_after(nest: Nest, honest: Str, forged: Str) -> Bool {
  saved = json.encode(nest)
  expect json.try_decode<Nest>(saved) == nest
  (before, some(after)) = saved.cut_text(honest) else panic("there's nothing to forge")
  json.try_decode<Nest>("{before}{forged}{after}") is not none
}

test "a nest isn't read if it names a hole or a stitch that isn't there" {
  // None of these would change the seam, and the show would panic at most of them.
  (honest, forged) = each(
    (`"moves":[`, `"moves":[{"tug":[0,"too_weak"]},`),
    (`{"tug":[0,"just_right"]}`, `{"tug":[0,"just_right"]},{"tug":[1,"just_right"]}`),
    (`{"tug":[0,"just_right"]}`, `{"tug":[0,"just_right"]},{"tug":[0,{"too_hard":{"tear":2}}]}`),
    (`"damage":[]`, `"damage":[{"snap":1}]`),
    (`"damage":[]`, `"damage":[{"tear":2}]`),
  )
  expect not reads_after(nest_of([0], :grass), honest, forged)
}

test "a nest isn't read if its seams aren't what its moves and trials make" {
  (honest, forged) = each(
    (`"left":0`, `"left":99`),
    (`"fiber":"grass"`, `"fiber":"silk"`),
    (`"just_right"`, `"too_weak"`),
    (`"damage":[]`, `"damage":[{"snap":0}]`),
    (`"state":"snug"`, `"state":"slack"`),
    (`"state":"snapped"`, `"state":"torn"`),
  )
  expect not reads_after(nest_of([1, 3, 5], :grass), honest, forged)
}

test "a nest isn't read if she never inspected it" {
  trials = `"trials":[{"strain":"inspection","damage":[]}]`
  expect not reads_after(nest_of([0], :grass), trials, `"trials":[]`)
}

test "a nest is read with its own outcome, and with no other" {
  nest = each(json.decode<Game>(five_seasons).sampler)
  for outcome in Outcome.all {
    is_read = reads_after(nest, "\"{nest.outcome.name}\"", "\"{outcome.name}\"")
    expect is_read == (outcome == nest.outcome)
  }
}

test "a nest isn't read with four eggs in a cradle that holds only 72 g" {
  expect not reads_after(nest_of(all_rows, :silk), `"eggs":3`, `"eggs":4`)
}

type Row = Int where 0 <= it <= 5

test "a nest of any strength is read with its own clutch, and with no other" (
  more_rows: List<Row>,
  fiber: Fiber,
  leaf: Leaf,
  season: Season,
) {
  nest = nest_of([1, 3, 5] + more_rows.map(row => Int(row)), fiber, leaf: leaf, season: season)
  for eggs in -1..=5 {
    expect reads_after(nest, "\"eggs\":{nest.eggs}", "\"eggs\":{eggs}") == (eggs == nest.eggs)
  }
}

test "a nest isn't read as fledged if its last trial broke it, or if it was spared a trial" {
  broken = nest_of([1, 3, 5], :silk, leaf: :turmeric)
  expect broken.trials.size == 7 and not reads_after(broken, `"outgrown"`, `"fledged"`)
  last_trial = `,{"strain":{"chicks":7},"damage":[]}`
  expect not reads_after(nest_of(all_rows, :silk), last_trial, "")
}

test "a nest isn't read with any one of its numbers set to 99, unless her beak skidded there" {
  saved = json.encode(each(json.decode<Game>(five_seasons).sampler))
  digits = ascii_set("0123456789")
  for at in 1..saved.size {
    if not digits.has(saved[at]) or digits.has(saved[at - 1]) { continue }
    (before, after) = (saved[..at], saved[saved.bytes.skip(at, digits)..])
    is_skid = before[..before.find_last('{') else 0].ends_with(`"miss_leaf":`)
    expect (json.try_decode<Nest>("{before}99{after}") is not none) == is_skid
  }
}

test "a game isn't read with litter in the basket or on the tray, since no button could move it" {
  place = each("basket", "tray")
  forged = json.encode(Game()).replace(`"` + place + `":["grass"`, `"` + place + `":["noodle"`)
  expect json.try_decode<Game>(forged) is none
  expect json.try_decode<Game>(forged.replace("noodle", "silk")) is not none
}

test "a visit is read only at the moves that made the first stitch" {
  at = each(0, 3, 4, 5, 6, 7, 8, 99)
  expect reads_after(visited_nest(:darzi), `"at":4`, "\"at\":{at}") == (at == 4)
}

test "nor is it read if the mother slipped, or her stitch was tugged twice" {
  tug = `{"tug":[0,"just_right"]}`
  forged = each(`{"tug":[0,"too_weak"]},` + tug, tug + "," + tug)
  expect not reads_after(visited_nest(:darzi), tug, forged)
}

test "a game is read only if a mother came to one of her own daughter's first three nests" {
  (mother, turn) = (each(Bird.all), each(0, 3, 4, 6, 7, 9, 10))
  var sampler = [100, 100, 120, 100].flat_map(year_ending_in)
  sampler[turn] = visited_nest(mother)
  saved = under_way(sampler, handovers: [handover_at(3), handover_at(9)]).saved()
  expect (json.try_decode<Game>(saved) is not none)
    == ((mother, turn) is (:darzi, 3 | 4) | (:sui, 9 | 10))
}

test "nor if she came to her granddaughter, after a daughter who retired within three nests" {
  mother = each(Bird.darzi, Bird.sui)
  sampler = year_ending_in(100) + year_ending_in(120) + [visited_nest(mother)]
  saved = under_way(sampler, handovers: [handover_at(5), handover_at(6)]).saved()
  expect (json.try_decode<Game>(saved) is not none) == (mother == :sui)
}
