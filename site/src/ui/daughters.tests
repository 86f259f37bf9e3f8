// What the page shows once the needle has been handed down.
import test_tabs { css, open_tab }
import ../fixtures/games { darzis_ten_nests, family_of, handover_at, suis_eighth_nest, under_way }
import ../fixtures/old_saves { five_seasons, wide_gap }
import ../fixtures/tabs { open_game, open_saved }
import ../rules/family { Bird }

with test_tabs

test "the page uses the present bird's name, and shows her ring and her gift" {
  (bird, name, gift) = each(
    (Bird.sui, "Sui", "Piercing"),
    (Bird.dhaga, "Dhaga", "Threading"),
    (Bird.tanka, "Tanka", "Tightening"),
  )
  tab = open_game(family_of(bird))
  expect tab.texts(css(".record h2")) == ["What {name} remembers"]
  expect tab.attribute(css(".scene"), "aria-label") == "{name} in the garden, with a leaf of teak"
  expect tab.has_text(css("main > footer"), "Java. {name} is Hindi for")
  expect tab.count(css(".scene .ring-{bird.name}")) == 1 and tab.texts(css(".gifted b")) == [gift]
  expect tab.has_text(css(".gifted small"), "Her gift.")
  tab.click("Practice piercing")
  expect tab.count(css(".scene.drill .ring-{bird.name}")) == 1
}

test "Darzi has a ring, but no gift" {
  tab = open_tab("/")
  expect tab.count(css(".scene .ring-darzi")) == 1 and tab.count(css(".gifted")) == 0
}

test "a replay shows the bird who sewed that nest, and her fledglings have no rings" {
  (patch, ring, name) = each(
    ("Spring, year 4: 3 fledged", "darzi", "Darzi"),
    ("Summer, year 4: 3 fledged", "sui", "Sui"),
  )
  tab = open_game(suis_eighth_nest(120))
  tab.click(patch)
  tab.click("Watch it again")
  expect (tab.attribute(css(".scene"), "aria-label") else "").starts_with(name)
  tab.click("Skip")
  expect tab.count(css(".scene .fledgling")) == 3 and tab.count(css(".scene .ring")) == 1
  expect tab.count(css(".scene .ring-{ring}")) == 1
  tab.click("On to Spring, year 7")
  expect tab.count(css(".scene .ring-sui")) == 1
}

test "each bird has a cloth with her own totals and ribbons, and the present one's is first" {
  tab = open_game(suis_eighth_nest(120))
  expect tab.texts(css(".sampler h2")) == ["Sui, Her Work", "Darzi, Her Work"]
  expect tab.texts(css(".totals")) == [
    "A sampler of 8 nests, with 25 chicks fledged",
    "A sampler of 10 nests, with 28 chicks fledged",
  ]
  expect tab.texts(css(".ring-sui .merit")) == ["Gifted in threading", "A master in 8 seasons"]
  expect tab.texts(css(".ring-darzi .merit"))
    == ["A master in 9 seasons", "Retired with piercing 91, threading 88, tightening 94"]
  expect tab.texts(css(".ring-sui .ribbon")) == ["First flight", "Stormproof", "Masterpiece"]
  expect tab.texts(css(".ring-darzi .ribbon"))
    == ["First try", "First flight", "Stormproof", "Masterpiece"]
  expect tab.texts(css(".ring-sui .patch small"))[0] == "Summer, year 4"
  expect tab.texts(css(".blank")) == ["Room for Spring, year 7"]
}

test "a cloth says nothing of mastery until she's a master" {
  expect open_game(suis_eighth_nest(119)).texts(css(".ring-sui .merit")) == ["Gifted in threading"]
}

test "a game that an earlier version saved opens as Darzi's, with the same nests and ribbons" {
  (saved, ribbons) = each(
    (five_seasons, "First try, First eggs, First flight"),
    (wide_gap, "First try, First flight"),
  )
  tab = open_saved(saved)
  expect tab.texts(css(".sampler h2")) == ["Darzi, Her Work"] and tab.count(css(".patch")) == 5
  expect tab.texts(css(".ribbon")).join(", ") == ribbons
}

test "a save in which a retired bird has no masterpiece is set aside" {
  saved = under_way(darzis_ten_nests(), handovers: [handover_at(8)]).saved()
  tab = open_saved(saved)
  expect tab.is_visible("Your saved game couldn’t be read, so this is a new one.")
  expect tab.texts(css(".sampler h2")) == ["Darzi, Her Work"] and tab.count(css(".patch")) == 0
  tab.click("Practice piercing")
  expect tab.stored(:local, "tailorbird.unread") == saved
}
