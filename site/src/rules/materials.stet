// What a nest can be made of. Lengths are in millimeters, and strengths in grams.
import json { Json }

// The rows go from the gaudiest to the plainest, which is how the bird settles a tie.
pub table Fiber | label: Str    | strength: Int | shortest: u8 | longest: u8 {
  tinsel        | "tinsel"      | 1             | 44           | 64
  licorice      | "licorice"    | 1             | 40           | 60
  rubber_band   | "rubber band" | 1             | 30           | 48
  noodle        | "noodle"      | 1             | 52           | 70
  silk          | "spider silk" | 12            | 32           | 36
  cotton        | "cotton"      | 8             | 35           | 46
  grass         | "grass"       | 5             | 40           | 58
}

// A tough leaf grips a stitch well, but its hardness turns more pecks aside.
pub table Leaf | label: Str | toughness: Int | hardness: Int {
  teak         | "teak"     | 12             | 25
  almond       | "almond"   | 9              | 10
  turmeric     | "turmeric" | 7              | 0
}

pub Fiber is Json
pub Leaf is Json

pub data Strand is Json { fiber: Fiber, length: u8 }
