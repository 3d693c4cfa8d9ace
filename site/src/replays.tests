import test_tabs { BrowserTab, css, open_tab, wait }
import ./player { cat_pose, click_squares, mouse_square, open_act, rehearse, text_of }

with test_tabs

test "a released decoy plays out step by step, and later steps aren't given away" {
  tab = open_tab("/")
  click_squares(tab, "h7 h5")
  tab.click("Release the decoy")
  expect text_of(tab, "#caption") == "The cat is on her cushion." and cat_pose(tab) == "g3 east"

  // The step onto h6 is four squares off, on the side of her good ear.
  wait(700ms)
  expect text_of(tab, "#caption")
    == "Step 1. She notices something and swerves a square to her right."
  expect mouse_square(tab, "red_decoy") == "h6" and cat_pose(tab) == "g4 south"
  expect text_of(tab, ".timeline button") == "1" and tab.count(css(".alarm")) == 1

  wait(10s)
  expect text_of(tab, "#caption")
    == "Step 3. She notices something and swerves a square to her left. She has the red decoy!"
  expect tab.count(css(".mouse-token[data-fate=caught]")) == 1 and tab.is_visible("Play")
}

test "a replay can be paused, stepped through and played again" {
  tab = open_tab("/")
  rehearse(tab, "h7 h5")
  tab.click("Step back")
  expect cat_pose(tab) == "g5 south" and tab.count(css(".mouse-token[data-fate=loose]")) == 1
  tab.click("Step 1")
  tab.click("Step back")
  expect tab.is_disabled("Step back") and mouse_square(tab, "red_decoy") == "h7"

  tab.click("Play")
  wait(700ms)
  tab.click("Pause")
  wait(5s)
  expect cat_pose(tab) == "g4 south"
  tab.click("Step 3")
  expect tab.is_disabled("Step forward")
  tab.click("Play")
  expect cat_pose(tab) == "g3 east"
}

test "a caught decoy stays where it was caught while the other runs on" {
  tab = open_tab("/")
  click_squares(tab, "a1")
  tab.click("Second decoy")
  expect tab.is_disabled("Release both decoys")
  click_squares(tab, "h5 g5 g4")
  tab.click("Release both decoys")
  wait(20s)
  expect text_of(tab, "#caption") == "Step 8. She notices nothing and keeps still."
  expect mouse_square(tab, "violet_decoy") == "g5" and mouse_square(tab, "red_decoy") == "a1"
  expect tab.is_visible("3 decoys left")
}

test "leaving a replay stops it, and leaves the next path blank" {
  tab = open_tab("/")
  rehearse(tab, "a1")
  open_act(tab, "New rehearsal")
  click_squares(tab, "c1")
  tab.click("Release the decoy")
  wait(700ms)
  open_act(tab, "Rehearsal 1")
  wait(10s)
  expect text_of(tab, "#caption") == "Step 6. She notices nothing and keeps still."
  open_act(tab, "New rehearsal")
  expect text_of(tab, ".route") == "Red decoy 0/18" and tab.is_disabled("Undo")
}

test "the last decoy can't be paired, and after it there are no more rehearsals" {
  set_time_limit(120s)
  tab = open_tab("/")
  for _ in 0..4 { rehearse(tab, "a2") }
  open_act(tab, "New rehearsal")
  expect tab.is_visible("1 decoy left") and tab.is_disabled("Second decoy")
  rehearse(tab, "a2")
  expect tab.is_visible("Rehearsal 5") and not tab.is_visible("New rehearsal")
}

fn style_of(tab: BrowserTab, selector: Str) -> Text {
  tab.attribute(css(selector), "style") else ""
}

test "the figures are drawn on their squares, facing their ways, and the cat leaves prints" {
  tab = open_tab("/")
  rehearse(tab, "h7 h5")
  tab.click("Step 2")
  expect style_of(tab, "[data-coat=fur]").contains("650px 450px")
  expect style_of(tab, "[data-coat=fur] .turntable").contains(" 180deg")
  expect style_of(tab, ".mouse-token").contains("750px 450px")
  expect style_of(tab, ".mouse-token .turntable").contains(" 0deg")
  expect tab.attribute(css(".paw-prints"), "points") == "650,250 650,350 650,450"
}

test "the timeline shows each of her moves, and marks the steps on which she notices" {
  tab = open_tab("/")

  // She hears the step onto c3 behind her, misses the one onto the rug, and sees the one onto e3.
  // The decoy then goes up, comes back, and finds her in its way.
  rehearse(tab, "e3 e2 e3")
  deeds = List.filled_by(
    6,
    i => tab.attribute(css("[aria-label='Step {i + 1}'] .real"), "data-deed") else "",
  )
  expect deeds.join(" ") == "keep_still turn_right keep_still swerve_right step keep_still"
  expect text_of(tab, ".column:has(.real.noticing)") == "2 | 4 | 5"
  expect text_of(tab, "#caption")
    == "Step 6. The red decoy runs into her paws! She notices nothing and keeps still."
}
