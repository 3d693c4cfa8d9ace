// What opening a game link does to the games that a browser already has.
import test_tabs { BrowserTab, css, open_tab }
import ./player { marks, open_act, rehearse, save_of, text_of }
import ./sample_links { begun, behind, damaged, further, too_late, won }

with test_tabs

test "a link's game is saved, and neither Back nor a reload takes the link up again" {
  tab = open_tab(begun)
  expect tab.address() == "/?kitchen=1" and tab.count(css(".toast")) == 0
  expect marks(tab) == "✗ Step 1 | 4 decoys left | Not ready"
  tab.click("Swerve")
  tab.click("Next kitchen")
  tab.back()
  tab.reload()
  expect marks(tab) == "✓ Matches | 4 decoys left | Ready" and tab.count(css(".toast")) == 0
}

test "an old link gives back no decoy, and doesn't replace a different rehearsal" {
  tab = open_tab(further)
  before = save_of(tab)
  tab.visit(each(begun, won))
  expect tab.is_visible(behind) and tab.address() == "/?kitchen=1" and save_of(tab) == before
  expect marks(tab) == "✓ Matches | ✓ Matches | 3 decoys left | Ready"
}

test "no link undoes a win, and opening the winning one again counts it once" {
  tab = open_tab(won)
  tab.click("Open the link")
  for address in [won, begun, further] {
    tab.visit(address)
    expect tab.is_visible(too_late) == (address != won)
    expect text_of(tab, "#tally, .ending h2") == "1 cat belled | The cat is belled!"
  }
}

test "other tabs follow a link's game, and one that slept doesn't save over it" {
  watching = open_tab(begun)
  open_tab(further).click("Open the link")
  expect marks(watching) == "✓ Matches | ✓ Matches | 3 decoys left | Ready"

  asleep = open_tab(begun, browser: "asleep")
  asleep.store(:local, "belling-the-cat", save_of(watching), is_heard: false)
  asleep.click("Fickle")
  expect save_of(asleep) == save_of(watching)
}

test "a route that was being drawn in this browser is still there after a link" {
  tab = open_tab(begun)
  open_act(tab, "The real mouse")
  tab.press("up")
  tab.visit(further)
  tab.click("Open the link")
  open_act(tab, "The real mouse")
  expect text_of(tab, ".route") == "Mouse 1/18" and tab.is_visible("Rehearsal 2")
}

test "a mangled link changes no game, and opens the kitchen that a plain address would" {
  set_time_limit(120s)
  code = further.cut_last('=').1 else panic("it has a code")
  tab = open_tab(begun)
  before = save_of(tab)
  for (query, number) in [
    ("kitchen=1&g", 1),
    ("kitchen=1&g=", 1),
    ("kitchen=1&g={code}.", 1),
    ("kitchen=1&g={code.lower_ascii()}", 1),
    ("kitchen=1&g=%E0%A4%A%00%ff", 1),
    ("kitchen=1&g=34144{"Ra3w".repeat(2000)}Z", 1),
    ("kitchen=1030&g={code}", 1),
    ("g={code}", 1),
    ("kitchen=1000&g={code}", 1000),
  ] {
    tab.visit("/?{query}")
    expect tab.is_visible(damaged) and tab.address() == "/?kitchen={number}"
    tab.visit("/?kitchen=1")
    expect save_of(tab) == before and tab.count(css(".toast")) == 0
  }
}

test "a link's game can be played even when nothing can be saved" {
  tab = open_tab("/")
  tab.set_storage_full(true)
  tab.visit(begun)
  rehearse(tab, "a3 b3")
  expect tab.is_visible("Rehearsal 2") and tab.is_visible("3 decoys left")
}
