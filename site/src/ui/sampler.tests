import test_tabs { BrowserTab, css, open_tab, wait }
import ../fixtures/games { Setup }
import ../fixtures/nests { all_rows, nest_of, rungs, stitches_at }
import ../fixtures/tabs { open_game }
import ../rules/materials { Strand }
import ../rules/nest { Nest }
import ../rules/seam { Pass, Side, Spot }

with test_tabs

fn open_first_year() -> BrowserTab {
  open_game(Setup {
    sampler: [nest_of([0, 1], :noodle), nest_of([1, 3, 5], :grass), nest_of(all_rows, :silk)],
  })
}

test "an empty sampler says what it's for" {
  tab = open_tab("/")
  expect tab.is_visible("Her first nest will be kept here, however it turns out.")
  expect tab.texts(css(".goal")) == ["Next, help her sew her first nest."]
}

test "the sampler has each nest in order, and counts only the chicks that fledged" {
  tab = open_first_year()
  expect tab.texts(css(".totals")) == ["A sampler of 3 nests, with 3 chicks fledged"]
  expect tab.texts(css(".patch b")) == ["Abandoned", "Outgrown", "3 fledged"]
  expect tab.texts(css(".patch small")) == ["Spring, year 1", "Summer, year 1", "Monsoon, year 1"]
  expect tab.texts(css(".ribbon")) == ["First try", "First eggs", "Stormproof"]
  expect tab.count(css(".patch .hole")) == 22 and tab.count(css(".patch .snug")) == 9
}

test "four chicks end the apprenticeship, but only in a monsoon" {
  strong = nest_of([0, 1, 2, 3, 4, 5, 1, 2, 3], :silk)
  early = open_game(Setup { sampler: [strong, strong] })
  expect early.texts(css(".goal")) == ["Next, help her raise a brood through a monsoon."]
  late = open_game(Setup { sampler: [strong, strong, strong] })
  expect late.texts(css(".ribbon")) == ["First flight", "Masterpiece"]
  expect late.texts(css(".goal")) == ["Darzi is a master tailor, and sews on for the love of it."]
}

test "a close-up measures each stitch, before the chicks and after them" {
  tab = open_first_year()
  tab.click("Summer, year 1: Outgrown")
  expect tab.texts(css("dialog dd")) == ["6", "3", "15 g"] and tab.count(css("dialog .snug")) == 3
  expect tab.count(css("tbody tr")) == 3
  expect tab.texts(css("tbody td"))[..6] == ["1", "grass", "snug", "36", "32", "5"]
  tab.click("As she left it")
  expect tab.texts(css("dialog dd")) == ["6", "0", "0 g"] and tab.count(css("dialog .snug")) == 0
  expect tab.texts(css("tbody td"))[..6] == ["1", "grass", "snapped", "36", "32", "0"]
}

test "a close-up gives each stitch its own strand and span" {
  var work = rungs([0, 2], :grass)
  work.make(:thread(Pass { strand: Strand { fiber: :cotton, length: 45 }, left: 0, right: 3 }))
  tab = open_game(Setup { sampler: [Nest(work, :teak, :spring, 1)] })
  tab.click("Spring, year 1: Abandoned")
  expect tab.texts(css("tbody td"))[6..]
    == ["2", "grass", "snug", "36", "32", "5", "3", "cotton", "slack", "45", "43", "4"]
}

test "a close-up numbers the stitches as she made them, and they keep their numbers when sorted" {
  var work = rungs([0, 1], :grass)
  for side in Side.all { work.make(:pierce(Spot { side, inset: 8, depth: 63 })) }
  work.make(:thread(Pass { strand: Strand { fiber: :cotton, length: 40 }, left: 4, right: 5 }))
  tab = open_game(Setup { sampler: [Nest(work, :teak, :spring, 1)] })
  tab.click("Spring, year 1: Abandoned")
  expect tab.texts(css(".stitch-number")) == ["1", "2", "3"]
  expect tab.texts(css("tbody td:nth-child(-n+2)")) == ["1", "grass", "2", "grass", "3", "cotton"]
  tab.click(css("th:nth-child(2) button"))
  expect tab.texts(css("tbody td:nth-child(-n+2)")) == ["3", "cotton", "1", "grass", "2", "grass"]
  expect tab.texts(css(".stitch-number")) == ["1", "2", "3"]
}

test "a close-up marks the gap between stitches at 21 and 63 mm, and none between 21 and 53" {
  sampler = [u8(63), 53].map(
    last => Nest(stitches_at([(7, 7), (21, 21), (last, last)], :silk), :teak, :spring, 1)
  )
  tab = open_game(Setup { sampler })
  tab.click("Spring, year 1: Abandoned")
  expect tab.texts(css(".gap")) == ["42 mm"] and tab.texts(css(".stitch-number")) == ["1", "2", "3"]
  expect tab.attribute(css(".gap rect"), "y") == "21"
  expect tab.attribute(css(".gap rect"), "height") == "42"
  expect tab.attribute(css(".mount [role=img]"), "aria-label")
    == "The stitched leaf, with a gap of 42 mm"
  tab.click("Close")
  tab.click("Summer, year 1: 2 fledged")
  expect tab.count(css(".gap")) == 0 and tab.count(css(".stitch-number")) == 3
}

test "a gap that a trial opened is marked on the nest as she left it" {
  tab = open_first_year()
  tab.click("Summer, year 1: Outgrown")
  expect tab.count(css(".gap")) == 0
  tab.click("As she left it")
  expect tab.texts(css(".gap")) == ["84 mm"]
}

test "a close-up of a nest with no stitches says so" {
  tab = open_game(Setup { sampler: [nest_of([], :grass)] })
  tab.click("Spring, year 1: Abandoned")
  expect tab.is_visible("She didn’t manage a single stitch.")
}

test "watching a nest again shows its own season, and changes nothing" {
  tab = open_first_year()
  saved = tab.stored(:local, "tailorbird")
  tab.click("Monsoon, year 1: 3 fledged")
  tab.click("Watch it again")
  expect tab.count(css(".scene.monsoon .leaf-teak")) == 1 and tab.count(css(".scene .hole")) == 0
  tab.click("Skip")
  expect tab.count(css(".scene .stitch .fiber-silk")) == 6
    and tab.texts(css(".gain")) == ["", "", ""]
  tab.click("On to Spring, year 2")
  expect tab.stored(:local, "tailorbird") == saved
}

test "watching an old nest in the middle of a new one keeps the new one" {
  tab = open_first_year()
  tab.click("Let her sew a nest")
  tab.click("Sew anyway")
  tab.click("Spring, year 1: Abandoned")
  tab.click("Watch it again")
  tab.click("Skip")
  expect tab.count(css(".patch")) == 4 and tab.texts(css(".gain")) == ["", "", ""]
}

test "watching a nest again brings the garden into view" {
  tab = open_first_year()
  tab.click("Spring, year 1: Abandoned")
  expect tab.bounding_box(css(".scene")).y < 0.0
  tab.click("Watch it again")
  wait(500ms)
  expect tab.bounding_box(css(".scene")).y >= 0.0
}

test "a close-up's six columns fit a phone" {
  tab = open_game(Setup { sampler: [nest_of(all_rows[..] + all_rows, :rubber_band)] })
  tab.resize(360, 740)
  tab.click("Spring, year 1: Abandoned")
  expect tab.count(css("th")) == 6 and not tab.overflows_horizontally(css(".stitches"))
}
