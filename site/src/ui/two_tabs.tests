// What becomes of a show or a dialog that's open in one tab, when the game goes on in another.
import test_tabs { BrowserTab, css, open_tab }
import ../fixtures/games { Setup }
import ../fixtures/tabs { open_game, sew }
import ../fixtures/nests as samples { all_rows, nest_of }

with test_tabs

fn open_both() -> (BrowserTab, BrowserTab) {
  (open_game(Setup { sampler: [nest_of(all_rows, :grass)] }), open_tab("/"))
}

fn start_over(tab: BrowserTab) {
  tab.click("Start over")
  tab.click("Unpick it all")
}

test "two tabs share one game, and a show stops when the other tab moves on" {
  (first, second) = (open_tab("/"), open_tab("/"))
  first.click("Practice piercing")
  second.click("Practice piercing")
  expect first.texts(css(".level")) == ["21", "5", "5"]
  first.click("Let her sew a nest")
  second.click("Practice threading")
  expect first.texts(css(".plans h2")) == ["Summer, year 1"] and first.is_visible("2 mornings left")
}

test "a yes to sewing in summer doesn't use up the monsoon" {
  (here, there) = open_both()
  here.click("Let her sew a nest")
  sew(there)
  here.click("Sew anyway")
  expect there.texts(css(".plans h2")) == ["Monsoon, year 1"]
  expect here.texts(css(".plans h2")) == ["Monsoon, year 1"]
  expect here.is_visible("That season has already ended, in another tab.")
}

test "a close-up of the last bird's nest doesn't come back for the new bird's" {
  (here, there) = open_both()
  here.click("Spring, year 1: 2 fledged")
  start_over(there)
  sew(here)
  expect here.count(css(".patch")) == 1 and here.count(css(".close-up")) == 0
}

type Deed = plan | sew | start_over

// Returns how many nests the sampler should have afterward.
fn play(tab: BrowserTab, deeds: [Deed]) -> Int {
  var nests = 1
  for deed in deeds {
    match deed {
      :plan => {
        tab.click("Take back grass")
        tab.click("Leave out grass")
      }
      :sew => {
        sew(tab)
        nests += 1
      }
      :start_over => {
        start_over(tab)
        nests = 0
      }
    }
  }

  nests
}

test "a yes sews a nest just if it's still the season that was asked about" {
  set_time_limit(120s)
  deeds = [each(Deed.all), each(Deed.all), each(Deed.all)]
  (here, there) = open_both()
  here.click("Let her sew a nest")
  nests = play(there, deeds)
  here.click("Sew anyway")
  is_same_season = deeds.all(deed => deed == :plan)
  expect there.count(css(".patch")) == nests + (if is_same_season { 1 } else { 0 })
}

test "a close-up stays open just as long as its own nest is in the sampler" {
  set_time_limit(120s)
  deeds = [each(Deed.all), each(Deed.all), each(Deed.all)]
  (here, there) = open_both()
  here.click("Spring, year 1: 2 fledged")
  _ = play(there, deeds)
  titles: List<Text> = if deeds.has(:start_over) { [] } else { ["Spring, year 1: 2 fledged"] }
  expect here.texts(css(".close-up h2")) == titles
}
