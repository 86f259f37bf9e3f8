import test_tabs { BrowserTab, css, open_tab }
import ../rules/samples { all_rows, nest_of }
import ./saved_games { open_game }

with test_tabs

fn open_first_year() -> BrowserTab {
  open_game([nest_of([0, 1], :noodle), nest_of([1, 3, 5], :grass), nest_of(all_rows, :silk)])
}

test "an empty sampler says what it's for" {
  tab = open_tab("/")
  expect tab.is_visible("Her first nest will be kept here, however it turns out.")
  expect tab.texts(css(".goal")) == ["Next, help her sew her first nest."]
}

test "the sampler has each nest in order, and counts only the chicks that fledged" {
  tab = open_first_year()
  expect tab.texts(css(".totals")) == ["A sampler of 3 nests, with 3 chicks fledged"]
  expect tab.texts(css(".patch b")) == ["Abandoned", "Outgrown", "3 fledged"]
  expect tab.texts(css(".patch small")) == ["Spring, year 1", "Summer, year 1", "Monsoon, year 1"]
  expect tab.texts(css(".ribbon")) == ["First try", "First eggs", "Stormproof"]
  expect tab.count(css(".patch .hole")) == 22 and tab.count(css(".patch .snug")) == 9
}

test "four chicks end the apprenticeship, but only in a monsoon" {
  strong = nest_of([0, 1, 2, 3, 4, 5, 1, 2, 3], :silk)
  early = open_game([strong, strong])
  expect early.texts(css(".goal")) == ["Next, help her raise a brood through a monsoon."]
  late = open_game([strong, strong, strong])
  expect late.texts(css(".ribbon")) == ["First flight", "Masterpiece"]
  expect late.texts(css(".goal")) == ["Darzi is a master tailor, and sews on for the love of it."]
}
