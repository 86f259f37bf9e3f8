// There are three nesting seasons in a year. A game counts them from 0.

// `wind` is the most that a gust can pull on one stitch, in grams.
pub table Season | label: Str | weather: Str     | wind: Int {
  spring         | "Spring"   | "a light breeze" | 4
  summer         | "Summer"   | "hot gusts"      | 7
  monsoon        | "Monsoon"  | "a gale"         | 12
}

pub fn season_of(turn: Size) -> Season { Season.all[turn % Season.all.size] }

pub fn date_of(turn: Size) -> Text { "{season_of(turn).label}, year {turn / Season.all.size + 1}" }

expect date_of(2) == "Monsoon, year 1" and date_of(3) == "Spring, year 2"
