import ./seam { Spot }

const peck = Move.miss_leaf(Spot { side: :left, inset: 8, depth: 7 })
const tug = Move.tug(0, :too_weak)

test "mistakes teach too, but only the skill that made them" {
  var skills = Skills()
  skills.learn([peck, peck, peck, peck, tug], :drill)
  expect skills == Skills(piercing: 13, threading: 5, tightening: 7)
}

test "a nest teaches half as much as a drill, however long it takes" {
  var skills = Skills()
  skills.learn(List.filled(30, peck), :nest)
  expect skills == Skills(piercing: 9)
}

test "a gift doubles the gain in its own skill, after that's been rounded up" {
  var skills = Skills(piercing: 50, tightening: 50)
  skills.learn([peck, tug], :nest, gift: :tightening)
  expect skills == Skills(piercing: 51, tightening: 52)
}

test "a level stops at 100" {
  var skills = Skills(tightening: 99)
  skills.learn([tug, tug, tug, tug], :drill)
  expect skills.level(:tightening) == 100
}

test "a knack comes at its level, in its own skill" {
  expect not Skills(piercing: 100, threading: 49).has(:zigzag)
  expect Skills(threading: 50).has(:zigzag) and not Skills(threading: 50).has(:cross_stitch)
  expect Skills(threading: 75).has(:cross_stitch)
}
