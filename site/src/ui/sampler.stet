// The cloths on which every nest is kept, from the first disaster onward. Each bird has her own.
import ../art/cradle { Cradle }
import ../art/pouch { Pouch }
import ../play
import ../rules/calendar { date_of }
import ../rules/family { Bird }
import ../rules/nest { Nest }
import ../rules/skills { Skill }
import ../story/milestones
import ../story/review
import ./close_up { CloseUp }

pub view Sampler() {
  var examined: Size? = none
  live nests = play.game.sampler

  // Another tab can start over while a close-up is open.
  task forget_a_lost_nest {
    run while @examined is some(turn) and turn >= @nests.size

    @examined = none
  }

  for bird in Bird.all[..=Int(play.game.bird())].reversed() {
    <Cloth bird={bird} on.examine={@examined = value}/>
  }
  if @examined is some(turn) and @nests.get(turn) is some(nest) {
    <CloseUp nest={nest} turn={turn} on.close={@examined = none}/>
  }
}

view Cloth(bird: Bird, on.examine: Size) {
  live nests = play.game.nests_of(bird)
  live first_turn = play.game.first_turn(bird)

  <section class="sampler ring-{bird.name}" aria-label="{bird.label}’s cloth">
    <Border/>
    <hgroup>
      <h2>"{bird.label}, Her Work"</h2>
      <p class="totals">
        "A sampler of {@nests.size.with_noun("nest", "nests")}, "
        "with {@nests.sum(nest => nest.fledglings()).with_noun("chick", "chicks")} fledged"
      </p>
      <Merits bird={bird}/>
    </hgroup>
    <div class="patches">
      for at, nest in @nests key at {
        <Patch nest={nest} turn={@first_turn + at} on.click={on.examine(@first_turn + at)}/>
      }
      if not play.game.is_retired(bird) {
        <p class="blank">
          if @nests.is_empty() {
            "Her first nest will be kept here, however it turns out."
          } else {
            "Room for {date_of(play.game.turn())}"
          }
        </p>
      }
    </div>
    <Border/>
  </section>
}

view Merits(bird: Bird) {
  if play.game.gift_of(bird) is some(gift) { <p class="merit">"Gifted in {gift.name}"</p> }
  if play.game.masterpiece_of(bird) is some(turn) {
    seasons = turn + 1 - play.game.first_turn(bird)
    <p class="merit">"A master in {seasons.with_noun("season", "seasons")}"</p>
  }
  if play.game.is_retired(bird) {
    skills = play.game.skills_of(bird)
    <p class="merit">
      "Retired with {Skill.all.map(skill => "{skill.name} {skills.level(skill)}").join(", ")}"
    </p>
  }
}

view Patch(nest: Nest, turn: Size, ...button) {
  <button class="plain patch" aria-label="{date_of(turn)}: {review.verdict(nest)}" ...>
    <svg viewBox="-52 -72 104 188" aria-hidden="true">
      <Cradle seam={nest.cradle} leaf={nest.leaf} pouch={Pouch(nest.cradle)}/>
      <path class="tack" d="M-4,-66l8,8m0,-8l-8,8"/>
    </svg>
    <b class={if nest.fledglings() > 0 { "fledged" } else { "failed" }}>
      {review.verdict(nest)}
    </b>
    <small>{date_of(turn)}</small>
    if milestones.earned(play.game, turn) is some(milestone) {
      <span class="ribbon">{milestone.label}</span>
    }
  </button>
}

// A band of cross-stitch, in a zigzag with a bud in each bend. The buds match her ring.
view Border() {
  <svg class="border" viewBox="0 0 1440 24" preserveAspectRatio="xMidYMid slice" aria-hidden="true">
    <path stroke="var(--moss)" d={crosses([0, 1, 2, 3, 2, 1])}/>
    <path stroke="var(--ring-color)" d={crosses([3, none, none, 0, none, none])}/>
  </svg>
}

// `rows` says which row has a cross in each column, and is repeated along the band.
fn crosses(rows: [Int?]) -> Text {
  var path = ""
  for column in 0..240 {
    if rows[column % rows.size] is some(row) {
      path += "M{column * 6 + 1},{row * 6 + 1}l4,4m0,-4l-4,4"
    }
  }

  path
}
