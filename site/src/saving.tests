import test_tabs { BrowserTab, css, open_tab, wait }
import ./player {
  cards, choose, click_squares, marks, mouse_square, open_act, rehearse, save_of, text_of,
}

with test_tabs

test "a reload keeps the rehearsals and the model, and doesn't give a decoy back" {
  tab = open_tab("/")
  choose(tab, ["Wide", "Keen", "Blank", "Left", "Loyal"])
  click_squares(tab, "h7 h5")
  tab.click("Release the decoy")
  tab.reload()
  expect marks(tab) == "✗ Step 1 | 4 decoys left | Not ready"
  expect cards(tab) == "Wide | Keen | Blank | Left | Loyal"
}

test "a reload during the real run doesn't bring the mouse back, and a win is tallied once" {
  set_time_limit(120s)
  tab = open_tab("/")
  rehearse(tab, "h7 h5")
  choose(tab, ["Wide", "Keen", "Blank", "Swerve", "Loyal"])
  open_act(tab, "The real mouse")
  click_squares(tab, "h7 h6 e6 e5 f5 f6 e6")
  tab.click("Risk the mouse")
  tab.click("Send the mouse")
  expect tab.count(css("#tally")) == 0
  tab.reload()
  expect text_of(tab, ".ending h2") == "The cat is belled!" and not tab.is_visible("Risk the mouse")

  tab.click("Another cat")
  expect text_of(tab, "#kitchen-number, #tally") == "1 cat belled | Kitchen 2"
  expect tab.is_visible("5 decoys left") and tab.count(css(".ending, .hers")) == 0
}

test "each kitchen keeps its own game, and a half-drawn path doesn't follow the player" {
  tab = open_tab("/")
  expect tab.address() == "/?kitchen=1" and tab.is_disabled("Previous kitchen")
  tab.click("Wait")
  tab.click("Release the decoy")
  open_act(tab, "The real mouse")
  tab.click("Wait")
  tab.click("Next kitchen")
  expect marks(tab) == "5 decoys left | Not ready"
  open_act(tab, "The real mouse")
  expect text_of(tab, ".route") == "Mouse 0/18" and tab.is_disabled("Undo")
  tab.back()
  expect text_of(tab, "#kitchen-number") == "Kitchen 1" and tab.is_visible("4 decoys left")
}

test "the real mouse's route is still there after a look at the next kitchen, and after a reload" {
  tab = open_tab("/")
  open_act(tab, "The real mouse")
  for key in ["h", "up", "left", "left", "left", "up", "right", "down", "left"] { tab.press(key) }
  tab.click("Next kitchen")
  tab.back()
  open_act(tab, "The real mouse")
  expect text_of(tab, ".route") == "Mouse 8/18"
  tab.reload()
  open_act(tab, "The real mouse")
  expect text_of(tab, ".route") == "Mouse 8/18" and mouse_square(tab, "real_mouse") == "e6"
}

test "an address without a proper kitchen opens the last one" {
  set_time_limit(120s)
  tab = open_tab("/?kitchen=2")
  tab.click("Next kitchen")
  for address in ["/", "/?kitchen=0", "/?kitchen=1030", "/?kitchen=cat"] {
    tab.visit(address)
    expect tab.address() == "/?kitchen=3" and text_of(tab, "#kitchen-number") == "Kitchen 3"
  }
}

fn release_idle_decoy(tab: BrowserTab) {
  open_act(tab, "New rehearsal")
  tab.click("Wait")
  tab.click("Release the decoy")
}

test "two tabs share the five decoys" {
  set_time_limit(120s)
  (first, second) = (open_tab("/"), open_tab("/"))
  for tab in [first, second, first, second] { release_idle_decoy(tab) }

  // The second tab has the last decoy ready to go when the first lets it go.
  open_act(second, "New rehearsal")
  second.click("Wait")
  release_idle_decoy(first)
  expect not second.is_visible("Release the decoy")
  wait(10s)
  for tab in [first, second] {
    expect tab.is_visible("Rehearsal 5") and not tab.is_visible("New rehearsal")
  }
}

test "a tab that slept through the end of the game doesn't bring the mouse back" {
  set_time_limit(120s)
  (asleep, awake) = (open_tab("/"), open_tab("/", browser: "awake"))
  release_idle_decoy(awake)
  choose(awake, ["Wide", "Keen", "Blank", "Swerve", "Loyal"])
  open_act(awake, "The real mouse")
  awake.click("Wait")
  awake.click("Risk the mouse")
  awake.click("Send the mouse")
  asleep.store(:local, "belling-the-cat", save_of(awake), is_heard: false)

  asleep.click("Dull")
  asleep.reload()
  expect marks(asleep) == "✓ Matches | Fell short | The answer"
}

test "the game goes on when nothing can be saved, or what's saved is nonsense" {
  tab = open_tab("/")
  tab.store(:local, "belling-the-cat", "[1, 2")
  tab.reload()
  tab.set_storage_full(true)
  tab.click("Wait")
  tab.click("Release the decoy")
  wait(10s)
  expect tab.is_visible("Rehearsal 1") and tab.is_visible("4 decoys left")
}

test "while nothing can be saved, the tab doesn't fall back to the last save" {
  set_time_limit(120s)
  tab = open_tab("/")
  release_idle_decoy(tab)
  tab.set_storage_full(true)
  release_idle_decoy(tab)
  tab.click("Next kitchen")
  tab.back()
  release_idle_decoy(tab)
  expect tab.is_visible("Rehearsal 3") and tab.is_visible("2 decoys left")
}
