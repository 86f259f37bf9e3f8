import test_tabs { css, open_tab, role, wait }
import ./fixtures/games { Setup, master }
import ./fixtures/nests { all_rows, nest_of, rungs }
import ./fixtures/tabs { open_game }
import ./rules/nest { Nest }

with test_tabs

test "the README's first season goes as it says" {
  tab = open_tab("/")
  for label in ["Pot 3: empty", "Plant Almond", "Pot 4: empty", "Plant Cotton"] { tab.click(label) }
  expect tab.texts(css(".pot small"))[2..] == ["in 2 seasons", "in 2 seasons"]
  expect tab.is_visible("At best, her cradle will hold 30 g.")
  tab.click("Leave out cotton")
  expect tab.is_visible("3 of 5 bundles out: 12 strands for the 6 stitches she’ll try.")
  expect tab.is_visible("At best, her cradle will hold 38 g.")
  expect tab.texts(css(".level")) == ["5", "5", "5"]
  for skill in ["piercing", "threading", "tightening"] { tab.click("Practice {skill}") }
  expect tab.texts(css(".level")) == ["13", "13", "13"]
  for label in ["Let her sew a nest", "Skip"] { tab.click(label) }
  expect tab.texts(css(".verdict")) == ["Abandoned"] and tab.texts(css(".gain"))[0] == "+4"
  expect tab.has_text(css(".notes"), "noodle, 0 of 3")
  tab.click("On to Summer, year 1")
  expect tab.texts(css(".patch .ribbon")) == ["First try"]
}

test "the garden is drawn in its season, which is kept after a reload" {
  tab = open_tab("/")
  expect tab.count(css(".scene.spring .plant")) == 2
  expect tab.count(css(".tray .fiber-noodle")) == 3 and tab.count(css(".tray .fiber-grass")) == 2
  tab.click("Let her sew a nest")
  tab.reload()
  expect tab.count(css(".scene.summer .tray .fiber-tinsel")) == 1
}

test "a reload in the middle of a show neither loses the season nor repeats it" {
  tab = open_tab("/")
  tab.click("Let her sew a nest")
  wait(1s)
  tab.reload()
  expect tab.texts(css(".plans h2")) == ["Summer, year 1"]
}

test "starting over asks first, and then clears everything, even in the middle of a show" {
  tab = open_game(Setup { sampler: [nest_of(all_rows, :grass)], skills: master })
  tab.click("Start over")
  tab.click("Keep going")
  expect tab.count(css(".patch")) == 1
  tab.click("Let her sew a nest")
  tab.click("Start over")
  tab.click("Unpick it all")
  expect tab.count(css(".patch")) == 0 and tab.texts(css(".level")) == ["5", "5", "5"]
}

test "a drill that brings a knack says so" {
  tab = open_tab("/")
  for _ in 0..3 { tab.click("Practice piercing") }
  expect tab.count(css(".toast")) == 1
    and tab.is_visible("A new knack: she pecks again after a miss.")
}

test "a saved game that breaks a rule isn't loaded" {
  (honest, forged) = each((`"length":36`, `"length":31`), (`"eggs":0`, `"eggs":2`))
  tab = open_game(Setup { sampler: [nest_of([0], :grass)] })
  expect tab.count(css(".patch")) == 1
  saved = tab.stored(:local, "tailorbird") else panic("nothing was saved")
  tab.store(:local, "tailorbird", saved.replace(honest, forged))
  tab.reload()
  expect tab.count(css(".patch")) == 0 and tab.has_text(role(:alert), "couldn’t be read")
}

test "a saved game with a loose end in a hole that isn't there is reported, and a new one starts" {
  var work = rungs([0], :grass)
  work.make(:miss_hole(work.seam.stitches[0].pass))
  tab = open_game(Setup { sampler: [Nest(work, :teak, :spring, 1)] })
  expect tab.count(css(".patch .loose-end")) == 1
  saved = tab.stored(:local, "tailorbird") else panic("nothing was saved")
  forged = each(`"left":99,"right":1}]`, `"left":0,"right":99}]`)
  tab.store(:local, "tailorbird", saved.replace(`"left":0,"right":1}]`, forged))
  tab.reload()
  expect tab.count(css(".patch")) == 0 and tab.has_text(role(:alert), "couldn’t be read")
  expect tab.texts(css(".plans h2")) == ["Spring, year 1"]
}

test "the game goes on when nothing can be saved" {
  tab = open_tab("/")
  tab.set_storage_full(true)
  tab.click("Let her sew a nest")
  tab.click("Skip")
  tab.click("On to Summer, year 1")
  tab.click("Practice piercing")
  expect tab.count(css(".patch")) == 1
}

test "the page fits a phone" {
  tab = open_game(Setup { sampler: List.filled(3, nest_of(all_rows, :grass)) })
  tab.resize(360, 740)
  expect not tab.overflows_horizontally(css("html"))
}

test "no run of clicks breaks the page" {
  set_time_limit(120s)
  tab = open_game(Setup { sampler: [nest_of(all_rows, :grass)] })
  tab.set_frame_rate(4)
  tab.run_random_steps(150)
}
