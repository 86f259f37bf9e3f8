import test_tabs { BrowserTab, css, open_tab }
import ../fixtures/games {
  Setup, darzis_skills, darzis_ten_nests, suis_eighth_nest, under_way, year_ending_in,
}
import ../fixtures/tabs { open_game, open_saved }

with test_tabs

const offer = "Take on an apprentice"

// This is saved as games were before there were daughters.
fn open_master() -> BrowserTab {
  saved = Setup { sampler: darzis_ten_nests(), skills: darzis_skills }.saved()
  before_handovers = saved.strip_suffix(`,"handovers":[]}`) else panic("a bird has retired")
  open_saved(before_handovers + "}")
}

test "an apprentice is offered only once she's a master" {
  (nests, is_offered) = each((8, false), (9, true))
  expect open_game(Setup { sampler: darzis_ten_nests()[..nests] }).is_visible(offer) == is_offered
}

test "the dialog offers three daughters, and Not yet changes nothing" {
  tab = open_master()
  saved = tab.stored(:local, "tailorbird")
  tab.click(offer)
  expect tab.texts(css(".daughter"))
    == ["Gifted in piercing", "Gifted in threading", "Gifted in tightening"]
  expect tab.is_visible("Sui’s masterpiece will need 120 g.") and tab.is_focused("Not yet")
  tab.click("Not yet")
  expect tab.is_visible(offer) and tab.stored(:local, "tailorbird") == saved
}

test "each daughter is shown at her gift, with Sui's ring" {
  tab = open_master()
  tab.click(offer)
  counts = [".ring-sui", ".hole", ".fiber-grass", ".fiber-cotton"].map(
    part => [1, 2, 3].map(place => tab.count(css(".daughter:nth-child({place}) {part}")))
  )
  expect counts == [[1, 1, 1], [3, 1, 6], [0, 1, 0], [0, 0, 4]]
}

test "Sui takes over in the middle of a season, practices, and sews her first nest" {
  tab = open_game(Setup { ..under_way(darzis_ten_nests()), mornings_left: 3 })
  tab.click("Practice piercing")
  (pots, ribbons) = (css(".pot, .spare, output"), css(".ring-darzi .ribbon"))
  (her_pots, her_ribbons) = (tab.texts(pots), tab.texts(ribbons))
  expect tab.is_visible("she’ll choose a leaf of almond")
  tab.click(offer)
  tab.click("Gifted in threading")

  // Her mother's drill was still playing.
  expect tab.count(css(".scene .ring-sui")) == 1 and not tab.is_visible("Skip")
  expect tab.is_focused(css("#stage")) and not tab.is_visible(offer)
  expect tab.texts(css(".plans h2")) == ["Summer, year 4"] and tab.is_visible("2 mornings left")
  expect tab.texts(pots) == her_pots and tab.texts(css(".level")) == ["5", "5", "5"]
  expect tab.texts(css(".record small")) == ["new to her", "new to her", "new to her", "new to her"]
  expect tab.count(css(".tray .fiber-rubber_band")) == 3
  expect tab.texts(css(".goal")) == ["Next, help her sew her first nest."]
  expect tab.texts(css(".sampler h2")) == ["Sui, Her Work", "Darzi, Her Work"]
  expect tab.count(css(".ring-sui .patch")) == 0 and tab.count(css(".ring-darzi .patch")) == 10

  tab.click("Practice threading")
  tab.click("Practice piercing")
  expect tab.texts(css(".level")) == ["13", "21", "5"]

  tab.click("Let her sew a nest")
  expect tab.count(css(".scene .cradle.leaf-teak")) == 1 and tab.count(css(".scene .ring-sui")) == 1
  tab.click("Skip")
  tab.click("On to Monsoon, year 4")
  expect tab.texts(css(".ring-sui .patch small")) == ["Summer, year 4"]
  expect tab.texts(css(".ring-sui .ribbon")) == ["First try"] and tab.texts(ribbons) == her_ribbons
  expect tab.texts(css(".ring-darzi .merit"))
    == ["A master in 9 seasons", "Retired with piercing 94, threading 88, tightening 94"]
}

test "Sui can hand on after a cradle of 120 g, but not 119, and Dhaga's will need 140" {
  expect not open_game(suis_eighth_nest(119)).is_visible(offer)
  tab = open_game(suis_eighth_nest(120))
  tab.click(offer)
  expect tab.is_visible("Dhaga’s masterpiece will need 140 g.")
}

test "if two tabs each choose a daughter, the first choice stands in both" {
  (here, there) = (open_master(), open_tab("/"))
  here.click(offer)
  there.click(offer)
  here.click("Gifted in piercing")
  there.click("Gifted in tightening")
  expect there.is_visible("Darzi has already left, in another tab.")
  for _ in 0..2 {
    for tab in [here, there] {
      expect tab.texts(css(".sampler h2")) == ["Sui, Her Work", "Darzi, Her Work"]
      expect tab.texts(css(".gifted b")) == ["Piercing"]
      tab.reload()
    }
  }
}

test "a choice that was offered for Darzi doesn't retire her daughter, or another game's Darzi" {
  tab = open_master()
  tab.click(offer)
  later = each(suis_eighth_nest(120).saved(), under_way(year_ending_in(100)).saved())
  tab.store(:local, "tailorbird", later)
  cloths = tab.texts(css(".sampler h2"))
  tab.click("Gifted in piercing")
  expect tab.texts(css(".sampler h2")) == cloths and tab.is_visible(offer)
}

test "the choice still stands if Darzi has only sewn on in another tab" {
  (here, there) = (open_master(), open_tab("/"))
  here.click(offer)
  for label in ["Let her sew a nest", "Sew anyway"] { there.click(label) }
  here.click("Gifted in piercing")
  expect there.count(css(".ring-darzi .patch")) == 11 and there.is_visible("Sui, Her Work")
}

test "a yes to Darzi's sewing doesn't use up her daughter's mornings" {
  (here, there) = (open_master(), open_tab("/"))
  here.click("Let her sew a nest")
  for label in [offer, "Gifted in piercing"] { there.click(label) }
  here.click("Sew anyway")
  expect here.texts(css(".plans h2")) == ["Summer, year 4"] and here.is_visible("3 mornings left")
  expect here.is_visible("Darzi has already left, in another tab.")
}
