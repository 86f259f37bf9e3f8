test "a hint names her next knack in its own skill, until she has it" {
  levels: List<Level> = [49, 50, 74, 75, 99, 100]
  expect levels.map(level => hint_at(level, hints_for(:threading))) == [
    "At 50, she sews a zigzag.",
    "At 75, she sews cross-stitch.",
    "At 75, she sews cross-stitch.",
    "At 100, she never slips.",
    "At 100, she never slips.",
    "She has nothing left to learn.",
  ]
}
