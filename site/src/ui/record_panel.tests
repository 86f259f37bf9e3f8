import test_tabs { css, open_tab }
import ../fixtures/games { Setup }
import ../fixtures/nests { all_rows, nest_of }
import ../fixtures/tabs { open_game }

with test_tabs

test "at first she knows only what's in the garden, and likes the noodle best" {
  tab = open_tab("/")
  expect tab.texts(css(".record b")) == ["noodle", "grass", "turmeric"]
  expect tab.texts(css(".record small")) == ["new to her", "new to her", "new to her"]
}

test "her record adds up every nest, with her first choice at the top" {
  tab = open_game(Setup {
    sampler: [nest_of([0, 1], :noodle), nest_of(all_rows, :grass), nest_of([0], :grass)],
  })

  expect tab.texts(css(".record b")) == ["licorice", "grass", "noodle", "turmeric", "teak"]
  expect tab.texts(css(".record small"))
    == ["new to her", "7 of 7 held", "0 of 2 held", "new to her", "7 of 9 held"]
  bar = css("[aria-label=Leaves] li:last-child .running-stitch > div")
  expect (tab.attribute(bar, "style") else "").contains("77%")
}

test "the panel's account of her fits a favorite that has never failed, which beats a new leaf" {
  tab = open_game(Setup { sampler: [nest_of(all_rows, :grass)] })
  expect tab.texts(css("[aria-label=Leaves] small")) == ["6 of 6 held", "new to her"]
  expect tab.has_text(css(".record hgroup"), "counts anything new as never having failed")
}
