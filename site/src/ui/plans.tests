import json
import test_tabs { css, open_tab }
import ../fixtures/games { Setup, grown, under_way }
import ../fixtures/nests { nest_of }
import ../fixtures/situations { monsoon }
import ../fixtures/tabs { open_game, open_saved }
import ../rules/garden { Plant }
import ../rules/skills { Skill, Skills }

with test_tabs

test "a seedling says how long it needs, and is still there after a reload" {
  tab = open_tab("/")
  tab.click("Pot 4: empty")
  tab.click("Plant Teak")
  tab.reload()
  expect tab.texts(css(".pot b")) == ["Turmeric", "Lemongrass", "Empty", "Teak"]
  expect tab.texts(css(".pot small")) == ["grown", "grown", "plant it", "in 4 seasons"]
  expect tab.count(css(".scene .plant")) == 3
}

test "a seed packet says what the plant gives, and when" {
  tab = open_tab("/")
  tab.click("Pot 3: empty")
  for (plant, words) in [
    (Plant.turmeric, "Leaves that grip 7 g a stitch, ready in 1 season."),
    (Plant.teak, "Leaves that grip 12 g a stitch, ready in 4 seasons."),
    (Plant.lemongrass, "3 bundles of grass a season, ready in 1 season."),
    (Plant.jasmine, "1 bundle of spider silk a season, ready in 2 seasons."),
  ] {
    expect tab.texts(css("[aria-label='Plant {plant.label}'] span"))[0].starts_with(words)
  }
}

test "her only leaves can't be dug up, and backing out digs up nothing" {
  tab = open_tab("/")
  tab.click("Pot 1: Turmeric")
  expect tab.is_disabled("Plant Cotton")
  tab.press("escape")
  tab.click("Pot 2: Lemongrass")
  expect tab.is_visible("Lemongrass is growing here, and will be dug up.")
  expect tab.is_disabled("Plant Lemongrass") and not tab.is_disabled("Plant Cotton")
  tab.click("Leave it")
  expect tab.texts(css(".pot b")) == ["Turmeric", "Lemongrass", "Empty", "Empty"]
}

test "bundles move between the basket and the tray" {
  tab = open_tab("/")
  tab.click("Take back grass")
  for _ in 0..2 { tab.click("Leave out cotton") }
  expect tab.texts(css("output")) == ["1", "2", "0"]
  expect tab.texts(css(".spare")) == ["2 spare", "0 spare", "0 spare"]
  expect tab.is_disabled("Leave out cotton") and tab.is_disabled("Take back spider silk")
  expect tab.is_visible("3 of 5 bundles out: 12 strands for the 6 stitches she’ll try.")
  expect tab.count(css(".tray .fiber-cotton")) == 2
  expect tab.is_visible("A bit of noodle has blown in, too.")
}

test "the tray says what her cradle will hold at best, counting litter if she's short" {
  tab = open_tab("/")
  expect tab.is_visible("At best, her cradle will hold 30 g.")
  tab.click("Take back grass")
  expect tab.is_visible("At best, her cradle will hold 22 g.")
  tab.click("Take back grass")
  expect tab.is_visible("At best, her cradle will hold 3 g.")
}

test "it takes the strongest strands first, and none for more than her leaf can grip" {
  (leafy, grams) = each((Plant.teak, 176), (Plant.almond, 140))
  tab = open_game(Setup {
    ..under_way([]),
    skills: Skills(threading: 75),
    pots: grown([leafy, :cotton, :jasmine, :jasmine]),
    tray: [:cotton, :silk, :cotton, :silk, :silk],
  })

  expect tab.is_visible("At best, her cradle will hold {grams} g.")
}

const short_silk = "Spider silk is often too short for a slanting stitch, so she may make fewer."

test "the tray owns up to short silk, under its count, until the silk is taken back" {
  tab = open_saved(json.encode(monsoon([:silk], threading: 50)))
  expect tab.texts(css(".tray-total, .tray-total + p"))
    == ["1 of 5 bundles out: 4 strands for the 11 stitches she’ll try.", short_silk]
  tab.click("Take back spider silk")
  expect not tab.is_visible(short_silk)
}

test "short silk only matters once she knows the zigzag, whatever else is on the tray" {
  (threading, is_said) = each((49, false), (50, true), (100, true))
  tab = open_saved(json.encode(monsoon([:cotton, :silk], threading: threading)))
  expect tab.is_visible("Monsoon, year 2") and tab.is_visible(short_silk) == is_said
}

test "practice raises only its own skill, and uses up the mornings" {
  tab = open_tab("/")
  tab.click("Practice tightening")
  expect tab.texts(css(".level")) == ["5", "5", "13"] and tab.is_visible("2 mornings left")
  for _ in 0..2 { tab.click("Practice tightening") }
  expect tab.texts(css(".level")) == ["5", "5", "28"] and tab.is_disabled("Practice piercing")
  expect tab.is_visible("At 55, she goes back to mend gaps.")
}

test "once she has every knack, the hints tell of 100, and a skill at 100 can't be drilled" {
  (nearly, done) = ("At 100, she never slips.", "She has nothing left to learn.")
  tab = open_game(Setup { skills: Skills(piercing: 60, threading: 99, tightening: 100) })
  expect tab.texts(css(".skill small")) == [nearly, nearly, done]
  expect Skill.all.filter(skill => tab.is_disabled("Practice {skill.name}")) == [:tightening]
  tab.click("Practice threading")
  expect tab.texts(css(".level")) == ["60", "100", "100"] and tab.is_visible("2 mornings left")
  expect tab.texts(css(".skill small")) == [nearly, done, done]
  expect Skill.all.filter(skill => tab.is_disabled("Practice {skill.name}"))
    == [:threading, :tightening]
}

test "after her first nest, the player is asked before unspent mornings are lost" {
  tab = open_game(Setup { sampler: [nest_of([], :grass)] })
  tab.click("Let her sew a nest")
  tab.click("Practice first")
  expect tab.is_visible("3 mornings left")
  tab.click("Let her sew a nest")
  tab.click("Sew anyway")
  expect tab.is_visible("Skip")
}

test "the forecast is for the season at hand" {
  tab = open_game(Setup { sampler: List.filled(2, nest_of([], :grass)) })
  expect tab.is_visible("Expect a gale, pulling up to 12 g on a stitch.")
}

test "each plant's name fits its pot's button, on a narrow screen too" {
  tab = open_tab("/")
  for width in [320, 360, 390, 420, 1280] {
    tab.resize(width, 740)
    for pot in 1..=4 {
      button = tab.bounding_box(css(".pot:nth-child({pot})"))
      name = tab.bounding_box(css(".pot:nth-child({pot}) b"))
      expect button.x < name.x and name.x + name.width < button.x + button.width
    }
  }
}
