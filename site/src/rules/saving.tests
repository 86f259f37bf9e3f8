// What happens when a saved game is read, whether the page wrote it or somebody edited it.
import json
import ./game { Game }

// The page saved this before reading was made stricter. Players have games like it, so don't
// write it afresh.
const five_seasons: Str = embed "golden/five_seasons.json"

test "a game that an earlier version saved still reads, with a nest of each outcome" {
  game = json.decode<Game>(five_seasons)
  outcomes = game.sampler.map(nest => nest.outcome)
  expect outcomes == [:abandoned, :abandoned, :blown_open, :outgrown, :fledged]
  expect json.encode(game) == five_seasons.trim()
}
