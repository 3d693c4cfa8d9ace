// The ways from one kitchen to another.
import json
import test_tabs { BrowserTab, open_blank_tab, open_tab, wait }
import ./player { choose, open_act, text_of }
import ./rules/deal
import ./rules/diary { Diary, Entry }
import ./rules/sketch { Sketch }

with test_tabs

fn winning_entry(number: deal.Number) -> Entry {
  dealt = deal.deal(number)
  Entry {
    rehearsals: [dealt.safe_plan],
    sketch: Sketch.of(dealt.cat),
    performance: dealt.safe_plan,
    is_belled: true,
  }
}

fn open_having_won(numbers: [deal.Number], address: Str) -> BrowserTab {
  tab = open_blank_tab()
  diary = Diary { entries: Map.of(numbers, number => (Int(number), winning_entry(number))) }
  tab.store(:local, "belling-the-cat", json.encode(diary))
  tab.visit(address)
  tab
}

fn follow(tab: BrowserTab, link: Str) -> Text {
  tab.click(link)
  text_of(tab, "#kitchen-number")
}

test "Cook's kitchens opens 1000 until that game is over, even if it's lost" {
  tab = open_tab("/")
  expect not tab.is_visible("Ordinary kitchens")
  expect follow(tab, "Cook's kitchens") == "Kitchen 1000"
  tab.click("Wait")
  tab.click("Release the decoy")
  choose(tab, ["Wide", "Keen", "Brief", "Spin", "Farthest"])
  expect follow(tab, "Ordinary kitchens") == "Kitchen 1"
  expect follow(tab, "Cook's kitchens") == "Kitchen 1000"

  open_act(tab, "The real mouse")
  for button in ["Wait", "Violet decoy 0/6", "Wait", "Risk the mouse", "Send the mouse"] {
    tab.click(button)
  }

  wait(10s)
  expect tab.is_visible("The cook came in.")
  expect follow(tab, "Cook's kitchens") == "Kitchen 1001"
}

test "each link opens the first unfinished kitchen of its set, and both sets count in the tally" {
  tab = open_having_won([1, 2, 4, 1000, 1001, 1003], "/")
  expect text_of(tab, "#tally") == "6 cats belled"
  expect follow(tab, "Cook's kitchens") == "Kitchen 1002"
  expect follow(tab, "Ordinary kitchens") == "Kitchen 3"
}

test "the arrows run through both sets, and Another cat wraps round its own" {
  tab = open_having_won([999, 1000, 1029], "/?kitchen=999")
  expect follow(tab, "Next kitchen") == "Kitchen 1000"
  expect follow(tab, "Another cat") == "Kitchen 1001"
  tab.visit("/?kitchen=999")
  expect follow(tab, "Another cat") == "Kitchen 1"
  tab.visit("/?kitchen=1029")
  expect tab.is_disabled("Next kitchen")
  expect follow(tab, "Another cat") == "Kitchen 1000"
  expect follow(tab, "Previous kitchen") == "Kitchen 999"
}

test "an unknown number opens the kitchen that was last visited, in either set" {
  tab = open_tab("/")
  for (link, number) in [("Cook's kitchens", 1000), ("Previous kitchen", 999)] {
    tab.click(link)
    tab.visit("/?kitchen=1030")
    expect tab.address() == "/?kitchen={number}"
  }
}

test "a kitchen that was opened by its address counts as visited" {
  tab = open_tab("/?kitchen={each(12, 1029)}")
  visited = tab.address()
  tab.visit("/?kitchen=1030")
  expect tab.address() == visited
}
