// What stands beside the picture while a nest is shown: a running log, and then a report.
import ../play
import ../rules/calendar
import ../rules/nest { Nest }
import ../rules/ordeal { least_capacity_to_fledge }
import ../rules/safety { least_capacity }
import ../rules/skills { Skill }
import ../story/blame
import ../story/captions
import ../story/milestones
import ../story/review
import ../theater { Show }
import ./figures { Figures }

const lines_in_the_log = 12

pub view FieldNotes(show: Show) {
  seam = theater.shot?.seam(theater.time) else return

  <section class="notes sheet" aria-label="Field notes">
    <hgroup>
      <h2>{calendar.date_of(show.turn)}</h2>
      <p>
        "Her cradle of {show.leaf.label} has to hold {least_capacity} g, with no wide gap, before she’ll lay,"
        " and at least {least_capacity_to_fledge} g once her chicks are grown."
      </p>
    </hgroup>
    <Figures seam={seam} leaf={show.leaf}/>
    if theater.is_playing {
      <ol class="log">
        for at in reverse max(theater.beat - lines_in_the_log, 0)..theater.beat {
          <li class.blunder={show.beats[at].is_blunder()}>{captions.caption(show.beats[at])}</li>
        }
      </ol>
    } else if play.latest.sampler.get(show.turn) is some(nest) {
      <Report nest={nest} turn={show.turn}/>
    }
  </section>
}

view Report(nest: Nest, turn: Size) {
  (before, after) = (play.game.skills, play.latest.skills)

  <h3 class="verdict {nest.outcome.name}" role="status">{review.verdict(nest)}</h3>
  if blame.diagnosis(nest) is some(diagnosis) { <p class="remark">{diagnosis}</p> }
  if review.near_miss(play.latest, turn) is some(remark) { <p class="remark">{remark}</p> }
  <ul class="scores">
    for skill in Skill.all {
      gain = after.level(skill) - before.level(skill)
      <li>
        <b>{skill.label}</b>
        <span class="score">{review.score(nest, skill)}</span>
        <span class="gain">
          if gain > 0 { "+{gain}" }
        </span>
      </li>
    }
  </ul>
  <p class="remark">{review.memories(nest)}</p>
  if milestones.earned(play.latest, turn) is some(milestone) {
    <p class="news">
      <b>"{milestone.label}! "</b>
      "You’ve helped her {milestone.feat(nest)}."
    </p>
  }
  for news in review.news_of_knacks(before, after) { <p class="news">{news}</p> }
  <button class="primary" on.click={play.carry_on()}>
    "On to {calendar.date_of(play.latest.turn())}"
  </button>
}
