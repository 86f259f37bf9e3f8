// The wind and rain, which are drawn over the garden.

// Streaks cross the picture as `time` goes from 0 to 1, and a stronger wind has more of them.
pub view Gust(wind: Int, time: F64) {
  for streak in 0..wind {
    x = 150.0 + F64(streak * 53 % 140) - time * 560.0
    <path
      class="streak"
      d="M{x.to_fixed(1)},{streak * 67 % 160 - 60}m80,0q-25,7 -50,1t-26,-7a5,5 0 1 1 8,-2"
    />
  }
}

// The drops repeat every 240 mm downward, so that their fall can loop.
pub view Rain() {
  <g class="rain">
    for drop in 0..36 {
      <path d="M{drop * 9 - 150},{drop * drop * 37 % 240 - 110}l-1.5,9m41.5,-249l-1.5,9"/>
    }
  </g>
}
