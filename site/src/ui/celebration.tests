import test_tabs { BrowserTab, css, wait }
import ../fixtures/games { Setup, family_of, year_ending_in }
import ../fixtures/tabs { open_game }
import ../rules/nest { Nest }

with test_tabs

const heading = "A family of master tailors"

fn open_tanka(her_nests: List<Nest>) -> BrowserTab {
  open_game(Setup { ..family_of(:tanka, her_nests: her_nests), mornings_left: 0 })
}

test "the family is celebrated once Tanka's cradle has held 160 g, and no apprentice is offered" {
  (grams, is_master) = each((159, false), (160, true))
  tab = open_tanka(year_ending_in(grams))
  expect tab.is_visible(heading) == is_master and not tab.is_visible("Take on an apprentice")
  expect tab.texts(css(".sampler h2"))
    == ["Tanka, Her Work", "Dhaga, Her Work", "Sui, Her Work", "Darzi, Her Work"]
}

test "it shows each bird's first masterpiece, and Tanka can sew on" {
  tab = open_tanka(year_ending_in(164) + year_ending_in(180))
  for label in ["Let her sew a nest", "Skip", "On to Summer, year 6"] { tab.click(label) }
  expect tab.texts(css(".masterpieces b")) == ["Darzi", "Sui", "Dhaga", "Tanka"]
  expect tab.texts(css(".masterpieces span")) == ["100 g", "120 g", "140 g", "164 g"]
  expect tab.texts(css(".masterpieces small"))
    == ["Monsoon, year 1", "Monsoon, year 2", "Monsoon, year 3", "Monsoon, year 4"]
  expect tab.count(css(".masterpieces .cradle")) == 4 and tab.count(css(".ring-tanka .patch")) == 7
}

test "the four stand side by side even on a phone" {
  tab = open_tanka(year_ending_in(160))
  tab.resize(360, 740)
  boxes = [1, 2, 3, 4].map(place => tab.bounding_box(css("figure:nth-child({place})")))
  expect boxes.all(box => box.y == boxes[0].y) and not tab.overflows_horizontally(css("html"))
}

test "the celebration comes into view when it appears" {
  tab = open_tanka(year_ending_in(159))
  tab.resize(360, 740)
  tab.focus("Start over")
  expect tab.bounding_box(css("h1")).y < 0.0
  tab.store(:local, "tailorbird", family_of(:tanka, her_nests: year_ending_in(160)).saved())
  wait(500ms)
  expect -1.0 < tab.bounding_box(css(".celebration")).y < 300.0
}
