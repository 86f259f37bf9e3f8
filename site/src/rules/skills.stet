// What the bird has learned. `Skills.learn` is the only way to raise a level.
import json { Json }
import ./moves { Move }
import ./sketch { are_possible, sewn }

pub table Skill | label: Str {
  piercing      | "Piercing"
  threading     | "Threading"
  tightening    | "Tightening"
}

pub Skill is Json

// A new habit, which comes when a skill reaches a level.
pub table Knack | skill: Skill | level: Int | label: Str {
  second_peck   | :piercing    | 25         | "pecks again after a miss"
  level_rows    | :piercing    | 60         | "keeps her rows level"
  measuring     | :threading   | 30         | "measures strands by eye"
  zigzag        | :threading   | 50         | "sews a zigzag"
  cross_stitch  | :threading   | 75         | "sews cross-stitch"
  second_tug    | :tightening  | 25         | "tugs a slack stitch again"
  mending       | :tightening  | 55         | "goes back to mend gaps"
}

pub type Level = Int where 0 <= it <= 100

// A drill teaches twice as fast as work on a real nest.
pub table Lesson | pace: Int {
  drill          | 2
  nest           | 1
}

// She learns nothing more from a skill after using it this often in one lesson.
const attention_span = 4

pub type Skills { piercing: Level = 5, threading: Level = 5, tightening: Level = 5 }
pub Skills is Json

pub fn Skills.new(piercing: Level = 5, threading: Level = 5, tightening: Level = 5) -> Skills {
  Skills { piercing, threading, tightening }
}

pub fn Skills.level(self, skill: Skill) -> Level {
  match skill {
    :piercing => @piercing
    :threading => @threading
    :tightening => @tightening
  }
}

pub fn Skills.has(self, knack: Knack) -> Bool { @level(knack.skill) >= knack.level }

// This is none once she has mastered them all.
pub fn Skills.most_in_need(self) -> Skill? {
  Skill.all.filter(skill => @level(skill) < 100).min_by(skill => @level(skill))
}

pub fn skill_of(move: Move) -> Skill {
  claim (result == :piercing) == (move is :pierce(_) | :miss_leaf(_))
  claim (result == :tightening) == (move is :tug(_, _))

  match move {
    :pierce(_) | :miss_leaf(_) => :piercing
    :thread(_) | :miss_hole(_) => :threading
    :tug(_, _) => :tightening
  }
}

pub fn uses(moves: [Move], skill: Skill) -> Size { moves.count(move => skill_of(move) == skill) }

// She can't thread without leaving a strand in the leaf, or tighten without having made a stitch.
pub proof fn work_leaves_a_trace(moves: [Move]) {
  require are_possible(moves)
  claim uses(moves, :threading) == sewn(moves).stitches.size + sewn(moves).loose_ends.size
  claim uses(moves, :tightening) == 0 or sewn(moves).stitches.size > 0

  if not moves.is_empty() { work_leaves_a_trace(moves[..moves.size - 1]) }
}

pub fn Skills.learn(edit self, moves: [Move], lesson: Lesson, gift: Skill? = none) {
  // A skill improves exactly when it was used and has room to, and none is ever forgotten.
  claim every skill: Skill {
    (@level(skill) > old @level(skill)) == (uses(moves, skill) > 0 and old @level(skill) < 100)
  }

  claim every skill: Skill { @level(skill) >= old @level(skill) }

  @piercing = raised(@piercing, uses(moves, :piercing), lesson, gift == Skill.piercing)
  @threading = raised(@threading, uses(moves, :threading), lesson, gift == Skill.threading)
  @tightening = raised(@tightening, uses(moves, :tightening), lesson, gift == Skill.tightening)
}

// A beginner gains the most, which is 8 levels from a full drill, or 16 if it's her gift.
fn raised(level: Level, times_used: Size, lesson: Lesson, is_gifted: Bool) -> Level {
  effort = min(times_used, attention_span) * lesson.pace
  gain = (effort * (140 - level)).ceil_div(140)
  min(level + (if is_gifted { 2 * gain } else { gain }), 100)
}
