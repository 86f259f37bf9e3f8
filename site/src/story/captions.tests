import ../fixtures/nests { nest_of, rungs, visited_nest }
import ../rules/materials { Strand }
import ../rules/seam { Pass }
import ./script

test "a nest of one noodle is told from start to end" {
  expect script.of_nest(nest_of([0], :noodle)).map(caption) == [
    "She pierces the left edge.",
    "She pierces the right edge.",
    "She threads 36 mm of noodle across 32 mm.",
    "She draws it snug.",
    "She tests her work. 1 stitch gives way.",
    "An egg could fall through that gap. She abandons the nest without laying.",
  ]
}

test "a span is rounded up, so a strand that's too short never looks long enough" {
  pass = Pass { strand: Strand { fiber: :cotton, length: 42 }, left: 0, right: 3 }
  expect describe_move(:thread(pass), rungs([0, 2], :grass).seam)
    == "42 mm of cotton won’t reach across 43 mm."
}

test "a sound nest is told from her inspection to the chicks' first flight" {
  nest = nest_of([0, 1, 2, 3, 4, 5], :silk)
  expect script.of_nest(nest)[nest.moves.size..].map(caption) == [
    "She tests her work. Nothing gives way.",
    "It will do. She lays 3 speckled eggs.",
    "A gust swings the cradle. Nothing gives way.",
    "A gust swings the cradle. Nothing gives way.",
    "A gust swings the cradle. Nothing gives way.",
    "The chicks weigh 3 g each. Nothing gives way.",
    "The chicks weigh 5 g each. Nothing gives way.",
    "The chicks weigh 7 g each. Nothing gives way.",
    "The cradle holds, and 3 young tailorbirds fly.",
  ]
}

test "a cradle with no gap is abandoned for being weak" {
  expect ending(:abandoned, 0, rungs([1, 3, 5], :noodle).seam).starts_with("It wouldn’t bear her")
}

test "her mother's two moves are told by name, and then she carries on" {
  expect script.of_nest(visited_nest(:sui))[3..8].map(caption) == [
    "She pierces the right edge.",
    "Sui shows her how.",
    "Sui draws it snug, and flies off.",
    "She threads 40 mm of grass across 32 mm.",
    "She draws it snug.",
  ]
}
