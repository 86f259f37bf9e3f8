// Opens the page partway through a game.
import json
import test_tabs { BrowserTab, open_tab }
import ../rules/garden { Garden }
import ../rules/nest { Nest }
import ../rules/skills { Skills }
import ../rules/supplies { Supplies }

pub const master = Skills(piercing: 100, threading: 100, tightening: 100)

pub fn open_game(sampler: List<Nest>, skills: Skills = Skills()) -> BrowserTab {
  saved = json.fill(
    `{"skills": ?, "garden": ?, "supplies": ?, "mornings_left": 3, "sampler": ?}`,
    skills,
    Garden(),
    Supplies(),
    sampler,
  )
  open_saved(saved)
}

pub fn open_saved(saved: Str) -> BrowserTab {
  tab = open_tab("/")
  tab.store(:local, "tailorbird", saved)
  tab.reload()
  tab
}
