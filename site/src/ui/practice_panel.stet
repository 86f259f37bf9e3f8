// Her three skills, each with a button that spends a morning on it.
import ../play
import ../rules/skills { Knack, Level, Skill }
import ./steady { RoomFor }

const gift = "Her gift. "

// A hint is shown up to and including a level.
data Hint { key words: Text, last_level: Int }

// All that can be said under a skill, in the order in which she comes to it.
fn hints_for(skill: Skill) -> List<Hint> {
  knacks = Knack.all.filter(knack => knack.skill == skill)
  knacks.map(it => Hint { words: "At {it.level}, she {it.label}.", last_level: it.level - 1 }) + [
    Hint { words: "At 100, she never slips.", last_level: 99 },
    Hint { words: "She has nothing left to learn.", last_level: 100 },
  ]
}

fn hint_at(level: Level, hints: [Hint]) -> Text {
  hints.first_where(hint => level <= hint.last_level)?.words else panic("no level is over 100")
}

pub view PracticePanel() {
  for skill in Skill.all {
    level = play.game.skills.level(skill)
    is_gift = play.game.gift_of(play.game.bird()) == skill
    hints = hints_for(skill)
    <div class="skill" class.gifted={is_gift}>
      <b>{skill.label}</b>
      <div class="running-stitch"><div style.width="{level}%"></div></div>
      <span class="level">"{level}"</span>
      <button
        class="small"
        aria-label="Practice {skill.name}"
        disabled={play.game.mornings_left == 0 or level == 100}
        on.click={
          steady.keep_warnings_room()
          play.practice(skill)
        }
      >
        "Practice"
      </button>
      <small>
        for hint in hints {
          <RoomFor words="{if is_gift { gift } else { "" }}{hint.words}"/>
        }
        if is_gift { <strong>{gift}</strong> }
        {hint_at(level, hints)}
      </small>
    </div>
  }
}
