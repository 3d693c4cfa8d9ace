// The game that README.md shows. If either changes, change the other.
import test_tabs { css, open_tab, wait }
import ./player { choose, click_squares, open_act, rehearse, send_mouse, text_of }

with test_tabs

test "the README's game of kitchen 1 goes just as it says" {
  set_time_limit(180s)
  tab = open_tab("/?kitchen=1")
  click_squares(tab, "h7 h5")
  tab.click("Release the decoy")
  wait(10s)
  expect tab.count(css("[data-fate=caught]")) == 1
  expect text_of(tab, "#suspects") == "32 of 1,024 cats still fit"

  choose(tab, ["Wide", "Keen", "Blank", "Swerve", "Loyal"])
  expect text_of(tab, "#verdict") == "✓ It matches every rehearsal, but so do 31 other cats."

  rehearse(tab, "i6 h6 h7 g7")
  expect text_of(tab, "#caption") == "Step 2. She notices nothing and keeps still."
  expect text_of(tab, "#model-caption")
    == "First wrong step: your model hears the red decoy and steps forward."
  tab.click("One ear")
  expect text_of(tab, "#verdict") == "✓ It matches every rehearsal, but so do 3 other cats."

  open_act(tab, "New rehearsal")
  click_squares(tab, "h7 h6")
  tab.click("Second decoy")
  click_squares(tab, "i5")
  tab.click("Release both decoys")
  wait(10s)
  expect text_of(tab, "#verdict") == "✗ It goes wrong at step 1 of rehearsal 3."
  tab.click("Fickle")
  expect text_of(tab, "#verdict")
    == "✓ It matches every rehearsal, and no other cat does. This is her."

  open_act(tab, "The real mouse")
  click_squares(tab, "h7 h6 g6 f6 e6 e5 f5 f6 e6")
  expect text_of(tab, "#advice")
    == "If your model is right, the mouse reaches her collar at step 8."

  send_mouse(tab)
  expect text_of(tab, ".ending h2") == "The cat is belled!"
  expect text_of(tab, ".ending p")
    == "It took 8 steps, with 1 decoy to spare. Your model had all five of her habits."
}
