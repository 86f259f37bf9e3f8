// What the page shows once the needle has been handed down.
import test_tabs { css, open_tab }
import ../rules/families { forebears_of, saved_family, suis_eighth_nest }
import ../rules/family { Bird }
import ./saved_games { open_saved }

with test_tabs

test "the page uses the present bird's name, and shows her ring and her gift" {
  (bird, name, gift) = each(
    (Bird.sui, "Sui", "Piercing"),
    (Bird.dhaga, "Dhaga", "Threading"),
    (Bird.tanka, "Tanka", "Tightening"),
  )
  (sampler, handovers) = forebears_of(bird)
  tab = open_saved(saved_family(sampler, handovers))
  expect tab.texts(css(".record h2")) == ["What {name} remembers"]
  expect tab.attribute(css(".scene"), "aria-label") == "{name} in the garden, with a leaf of teak"
  expect tab.has_text(css("main > footer"), "Java. {name} is Hindi for")
  expect tab.count(css(".scene .ring-{bird.name}")) == 1 and tab.texts(css(".gifted b")) == [gift]
  expect tab.has_text(css(".gifted small"), "Her gift.")
  tab.click("Practice piercing")
  expect tab.count(css(".scene.drill .ring-{bird.name}")) == 1
}

test "Darzi has a ring, but no gift" {
  tab = open_tab("/")
  expect tab.count(css(".scene .ring-darzi")) == 1 and tab.count(css(".gifted")) == 0
}

test "a replay shows the bird who sewed that nest, and her fledglings have no rings" {
  (patch, ring, name) = each(
    ("Spring, year 4: 3 fledged", "darzi", "Darzi"),
    ("Summer, year 4: 3 fledged", "sui", "Sui"),
  )
  tab = open_saved(suis_eighth_nest(120))
  tab.click(patch)
  tab.click("Watch it again")
  expect (tab.attribute(css(".scene"), "aria-label") else "").starts_with(name)
  tab.click("Skip")
  expect tab.count(css(".scene .fledgling")) == 3 and tab.count(css(".scene .ring")) == 1
  expect tab.count(css(".scene .ring-{ring}")) == 1
  tab.click("On to Spring, year 7")
  expect tab.count(css(".scene .ring-sui")) == 1
}
