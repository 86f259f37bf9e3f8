// What happens when a saved game is read, whether the page wrote it or somebody edited it.
import json
import ./game { Game }
import ./nest { Nest }
import ./samples { nest_of }

// The page saved this before reading was made stricter. Players have games like it, so don't
// write it afresh.
const five_seasons: Str = embed "golden/five_seasons.json"

test "a game that an earlier version saved still reads, with a nest of each outcome" {
  game = json.decode<Game>(five_seasons)
  outcomes = game.sampler.map(nest => nest.outcome)
  expect outcomes == [:abandoned, :abandoned, :blown_open, :outgrown, :fledged]
  expect json.encode(game) == five_seasons.trim()
}

// Whether a nest reads back after the first `honest` in its text has been changed to `forged`.
fn reads_after(nest: Nest, honest: Str, forged: Str) -> Bool {
  saved = json.encode(nest)
  expect json.try_decode<Nest>(saved) == nest
  (before, some(after)) = saved.cut_text(honest) else panic("there's nothing to forge")
  json.try_decode<Nest>("{before}{forged}{after}") is not none
}

test "a nest isn't read if it names a hole or a stitch that isn't there" {
  // None of these would change the seam, and the show would panic at most of them.
  (honest, forged) = each(
    (`"moves":[`, `"moves":[{"tug":[0,"too_weak"]},`),
    (`{"tug":[0,"just_right"]}`, `{"tug":[0,"just_right"]},{"tug":[1,"just_right"]}`),
    (`{"tug":[0,"just_right"]}`, `{"tug":[0,"just_right"]},{"tug":[0,{"too_hard":{"tear":2}}]}`),
    (`"damage":[]`, `"damage":[{"snap":1}]`),
    (`"damage":[]`, `"damage":[{"tear":2}]`),
  )
  expect not reads_after(nest_of([0], :grass), honest, forged)
}

test "a nest isn't read if its seams aren't what its moves and trials make" {
  (honest, forged) = each(
    (`"left":0`, `"left":99`),
    (`"fiber":"grass"`, `"fiber":"silk"`),
    (`"just_right"`, `"too_weak"`),
    (`"damage":[]`, `"damage":[{"snap":0}]`),
    (`"state":"snug"`, `"state":"slack"`),
    (`"state":"snapped"`, `"state":"torn"`),
  )
  expect not reads_after(nest_of([1, 3, 5], :grass), honest, forged)
}

test "a nest isn't read if she never inspected it" {
  trials = `"trials":[{"strain":"inspection","damage":[]}]`
  expect not reads_after(nest_of([0], :grass), trials, `"trials":[]`)
}
