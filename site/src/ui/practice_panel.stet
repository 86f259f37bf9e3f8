// Her three skills, each with a button that spends a morning on it.
import ../play
import ../rules/skills { Skill }

pub view PracticePanel() {
  for skill in Skill.all {
    level = play.game.skills.level(skill)
    is_gift = play.game.gift_of(play.game.bird()) == skill
    <div class="skill" class.gifted={is_gift}>
      <b>{skill.label}</b>
      <div class="running-stitch"><div style.width="{level}%"></div></div>
      <span class="level">"{level}"</span>
      <button
        class="small"
        aria-label="Practice {skill.name}"
        disabled={play.game.mornings_left == 0 or level == 100}
        on.click={play.practice(skill)}
      >
        "Practice"
      </button>
      <small>
        if is_gift { <strong>"Her gift. "</strong> }
        if play.game.skills.next_knack(skill) is some(knack) {
          "At {knack.level}, she {knack.label}."
        } else if level < 100 {
          "At 100, she never slips."
        } else {
          "She has nothing left to learn."
        }
      </small>
    </div>
  }
}
