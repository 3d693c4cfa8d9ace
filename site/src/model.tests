import test_tabs { BrowserTab, css, open_tab }
import ./player { choose, text_of }

with test_tabs

test "each habit asks its question until one answer is chosen" {
  tab = open_tab("/")
  expect text_of(tab, "[data-habit=hearing] p")
    == "Hearing How far off does she hear a step on bare floor?"
  choose(tab, ["Keen", "Dogged", "Close"])
  expect text_of(tab, "[data-habit=hearing] p") == "Hearing She hears steps up to two squares away."
  expect tab.count(css(".choice[aria-pressed=true]")) == 2
}

fn shaded_squares(tab: BrowserTab, habit: Str) -> List<Int> {
  List.filled_by(4, i => tab.count(css("[data-habit={habit}] .choice:nth-child({i + 1}) .covered")))
}

test "the diagrams shade as many squares as each sense covers" {
  tab = open_tab("/")
  expect shaded_squares(tab, "sight") == [7, 9, 14, 43]
  expect shaded_squares(tab, "hearing") == [0, 12, 40, 24]
}
