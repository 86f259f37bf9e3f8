// Her three skills, each with a button that spends a morning on it.
import ../play
import ../rules/skills { Knack, Skill }
import ./steady { RoomFor }

const gift = "Her gift. "
const no_knack_left = "At 100, she never slips."
const nothing_left = "She has nothing left to learn."

fn hint_at(knack: Knack) -> Text { "At {knack.level}, she {knack.label}." }

fn every_hint(skill: Skill) -> List<Text> {
  Knack.all.filter(knack => knack.skill == skill).map(hint_at) + [no_knack_left, nothing_left]
}

pub view PracticePanel() {
  for skill in Skill.all {
    level = play.game.skills.level(skill)
    is_gift = play.game.gift_of(play.game.bird()) == skill
    <div class="skill" class.gifted={is_gift}>
      <b>{skill.label}</b>
      <div class="running-stitch"><div style.width="{level}%"></div></div>
      <span class="level">"{level}"</span>
      <button
        class="small"
        aria-label="Practice {skill.name}"
        disabled={play.game.mornings_left == 0 or level == 100}
        on.click={
          steady.keep_warnings_room()
          play.practice(skill)
        }
      >
        "Practice"
      </button>
      <small>
        for words in every_hint(skill) {
          <RoomFor words="{if is_gift { gift } else { "" }}{words}"/>
        }
        if is_gift { <strong>{gift}</strong> }
        if play.game.skills.next_knack(skill) is some(knack) {
          {hint_at(knack)}
        } else if level < 100 {
          {no_knack_left}
        } else {
          {nothing_left}
        }
      </small>
    </div>
  }
}
