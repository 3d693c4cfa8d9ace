import test_tabs { BrowserTab, css, open_tab, role, wait }
import ./player { cat_pose, choose, open_act, send_mouse, text_of }

with test_tabs

test "a path can be drawn and its replay stepped through by keys alone" {
  tab = open_tab("/")
  for key in ["h", "up", "left", "backspace", "w", "up"] { tab.press(key) }
  expect text_of(tab, "#advice") == "After step 3, the red decoy is on h5."
  tab.press("up")
  expect text_of(tab, "#advice") == "There's no way through furniture or a wall."

  tab.press_in("Release the decoy", "enter")
  tab.press("p")
  wait(5s)
  expect cat_pose(tab) == "g3 east"
  for key in ["right", "right", "left"] { tab.press(key) }
  expect cat_pose(tab) == "g4 south"
}

test "the arrows move between tabs that have the focus, but draw after a tab is clicked" {
  tab = open_tab("/")
  tab.press_in(css("[role=tab][aria-selected=true]"), "right")
  expect text_of(tab, ".route") == "Mouse 0/18"
  open_act(tab, "New rehearsal")
  tab.press("right")
  expect text_of(tab, ".route") == "Red decoy 1/18"
}

test "the help opens and closes, and keys don't draw behind it" {
  tab = open_tab("/")
  tab.click("How to play")
  expect tab.has_text(role(:dialog), "Start from the next hole")
  tab.press("w")
  tab.click("Close")
  expect tab.count(css("dialog")) == 0 and text_of(tab, ".route") == "Red decoy 0/18"
}

test "the introduction gives way to the verdict after the first rehearsal" {
  tab = open_tab("/")
  expect tab.is_visible("Who will bell the cat?") and tab.count(css("#verdict")) == 0
  tab.press("w")
  tab.click("Release the decoy")
  expect not tab.is_visible("Who will bell the cat?")
    and text_of(tab, "#verdict") == "Watch closely…"
}

test "pausing a new run gives nothing away, and stepping to its end does" {
  tab = open_tab("/")
  for key in ["h", "up", "up"] { tab.press(key) }
  tab.click("Release the decoy")
  wait(700ms)
  tab.click("Pause")
  expect text_of(tab, ".timeline button") == "1" and tab.count(css("#suspects")) == 0
  tab.press("right")
  tab.press("right")
  expect text_of(tab, ".timeline button") == "1 | 2 | 3" and tab.count(css("#suspects")) == 1
}

// Kitchen 1's cat takes no notice of a decoy or a mouse that waits at its hole.
fn get_ready(tab: BrowserTab) {
  tab.press("w")
  tab.click("Release the decoy")
  choose(tab, ["Wide", "Keen", "Blank", "Swerve", "Loyal"])
  open_act(tab, "The real mouse")
  tab.press("w")
}

test "once the game is over, the keyboard can still find out what a habit means" {
  tab = open_tab("/")
  get_ready(tab)
  send_mouse(tab)
  tab.press_in("Another cat", "tab")
  expect tab.is_focused("Copy game link")
  tab.press("tab")
  wait(1s)
  expect text_of(tab, "[role=tooltip]") == "She sees straight ahead, as far as the room goes."

  // It can't change the model, though.
  tab.press("enter")
  expect text_of(tab, "[data-habit=sight] [aria-pressed=true] .title") == "Wide"
}

// The tooltips that show as Tab goes once round the page.
fn tips_by_keyboard(tab: BrowserTab) -> Set<Text> {
  var tips = Set<Text>()
  tab.focus("Next kitchen")
  for _ in 0..tab.count(css("button, a, [tabindex]")) {
    tab.press("tab")
    wait(400ms)
    for tip in tab.texts(css("[role=tooltip]")) { _ = tips.add(copy tip) }
  }

  tips
}

test "at each stage of a game, Tab reaches every tooltip" {
  set_time_limit(120s)
  stage = each("new", "ready", "over")
  tab = open_tab("/")
  if stage != "new" { get_ready(tab) }
  if stage == "over" { send_mouse(tab) }
  expect tab.count(css("[data-tip]")) >= 20
  expect tips_by_keyboard(tab).size == tab.count(css("[data-tip]"))
}
