import test_tabs { css, open_tab, role, wait }
import ./player { cat_pose, open_act, text_of }

with test_tabs

test "a path can be drawn and its replay stepped through by keys alone" {
  tab = open_tab("/")
  for key in ["h", "up", "left", "backspace", "w", "up"] { tab.press(key) }
  expect text_of(tab, "#advice") == "After step 3, the red decoy is on h5."
  tab.press("up")
  expect text_of(tab, "#advice") == "There's no way through furniture or a wall."

  tab.press_in("Release the decoy", "enter")
  tab.press("p")
  wait(5s)
  expect cat_pose(tab) == "g3 east"
  for key in ["right", "right", "left"] { tab.press(key) }
  expect cat_pose(tab) == "g4 south"
}

test "the arrows move between tabs that have the focus, but draw after a tab is clicked" {
  tab = open_tab("/")
  tab.press_in(css("[role=tab][aria-selected=true]"), "right")
  expect text_of(tab, ".route") == "Mouse 0/18"
  open_act(tab, "New rehearsal")
  tab.press("right")
  expect text_of(tab, ".route") == "Red decoy 1/18"
}

test "the help opens and closes, and keys don't draw behind it" {
  tab = open_tab("/")
  tab.click("How to play")
  expect tab.has_text(role(:dialog), "Start from the next hole")
  tab.press("w")
  tab.click("Close")
  expect tab.count(css("dialog")) == 0 and text_of(tab, ".route") == "Red decoy 0/18"
}

test "the introduction gives way to the verdict after the first rehearsal" {
  tab = open_tab("/")
  expect tab.is_visible("Who will bell the cat?") and tab.count(css("#verdict")) == 0
  tab.press("w")
  tab.click("Release the decoy")
  expect not tab.is_visible("Who will bell the cat?")
    and text_of(tab, "#verdict") == "Watch closely…"
}

test "pausing a new run gives nothing away, and stepping to its end does" {
  tab = open_tab("/")
  for key in ["h", "up", "up"] { tab.press(key) }
  tab.click("Release the decoy")
  wait(700ms)
  tab.click("Pause")
  expect text_of(tab, ".timeline button") == "1" and tab.count(css("#suspects")) == 0
  tab.press("right")
  tab.press("right")
  expect text_of(tab, ".timeline button") == "1 | 2 | 3" and tab.count(css("#suspects")) == 1
}
