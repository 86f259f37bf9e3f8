import ../rules/materials { Strand }
import ../rules/samples { nest_of, rungs }
import ../rules/seam { Pass }
import ./script

test "a nest of one noodle is told from start to end" {
  expect script.of_nest(nest_of([0], :noodle)).map(caption) == [
    "She pierces the left edge.",
    "She pierces the right edge.",
    "She threads 36 mm of noodle across 32 mm.",
    "She draws it snug.",
    "She tests her work. 1 stitch gives way.",
    "An egg could fall through that gap. She abandons the nest without laying.",
  ]
}

test "a span is rounded up, so a strand that's too short never looks long enough" {
  pass = Pass { strand: Strand { fiber: :cotton, length: 42 }, left: 0, right: 3 }
  expect describe_move(:thread(pass), rungs([0, 2], :grass).seam)
    == "42 mm of cotton won’t reach across 43 mm."
}
