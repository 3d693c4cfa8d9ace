import test_tabs { BrowserTab, css, open_tab, wait }
import ./player {
  cat_pose, choose, click_squares, draw_by_keys, mouse_square, open_act, point_at_square, text_of,
}

with test_tabs

test "clicks draw a numbered path round the furniture, and a click on its end is a wait" {
  tab = open_tab("/")
  click_squares(tab, "a4 b7 b7")
  expect text_of(tab, "#advice") == "After step 10, the red decoy is on b7."
  expect tab.attribute(css(".trail polyline"), "points")
    == "50,250 50,350 150,350 250,350 350,350 350,450 350,550 350,650 250,650 150,650 150,650"
  expect text_of(tab, ".trail [data-square=d5]") == "5"
    and text_of(tab, ".trail [data-square=b7]") == "9,10"
  expect text_of(tab, ".route") == "Red decoy 10/18" and mouse_square(tab, "red_decoy") == "b7"
}

test "a drag from a hole draws through each square, and stops when it's let go" {
  tab = open_tab("/")
  point_at_square(tab, "h8")
  tab.pointer_down()
  for name in ["h7", "h6", "h5", "h4", "h5", "g5"] { point_at_square(tab, name) }
  tab.pointer_up()
  point_at_square(tab, "e5")
  expect tab.attribute(css(".trail polyline"), "points") == "750,650 750,550 750,450 650,450"
  expect tab.attribute(css(".preview polyline"), "points") == "650,450 550,450 450,450"
}

test "a click on furniture, or one that's too far, is explained and changes nothing" {
  tab = open_tab("/")
  click_squares(tab, "b5")
  expect text_of(tab, "#advice") == "There's no way through furniture or a wall."
  expect tab.is_disabled("Undo")
  click_squares(tab, "i2 a2 i2")
  expect text_of(tab, "#advice") == "That's too far. A route has 18 steps at most."
  expect text_of(tab, ".route") == "Red decoy 17/18"
}

test "Undo takes back a wait, a clearing and a change of hole" {
  tab = open_tab("/")
  click_squares(tab, "c3")
  tab.click("Wait")
  tab.click("Clear")
  click_squares(tab, "i6")
  expect text_of(tab, ".route") == "Red decoy 0/18" and mouse_square(tab, "red_decoy") == "i6"
  tab.click("Undo")
  tab.click("Undo")
  expect text_of(tab, ".route") == "Red decoy 3/18"
  tab.click("Undo")
  expect text_of(tab, "#advice") == "After step 2, the red decoy is on c3."
}

test "a second decoy has its own path, and the first is shown at the same moment" {
  tab = open_tab("/")
  click_squares(tab, "e3")
  tab.click("Second decoy")
  click_squares(tab, "h5")
  expect text_of(tab, ".route") == "Red decoy 4/18 | Violet decoy 2/18"
  expect mouse_square(tab, "red_decoy") == "c3" and mouse_square(tab, "violet_decoy") == "h5"
  tab.click("Take back the violet decoy")
  expect text_of(tab, ".route") == "Red decoy 4/18" and mouse_square(tab, "red_decoy") == "e3"
}

test "a whole model acts out the path as it's drawn, and the real cat gives nothing away" {
  tab = open_tab("/")
  click_squares(tab, "h7 h6")
  expect cat_pose(tab) == "g3 east"
  choose(tab, ["Stare", "Keen", "Dogged", "Spin", "Loyal"])
  expect cat_pose(tab, "blueprint") == "g3 south" and tab.count(css("[data-coat=fur]")) == 0
  expect text_of(tab, "#advice")
    == "After step 1, the red decoy is on h6. Your model hears the red decoy and turns right."
  expect tab.count(css("[data-seen]")) == 4 and tab.count(css("[data-seen=g7]")) == 1

  click_squares(tab, "g6 g6 g6 e6")
  expect text_of(tab, "#advice") == "Your model would catch the red decoy at step 4."
  expect mouse_square(tab, "red_decoy") == "g6"
}

test "a drag that begins on the decoy adds no wait, and goes round furniture in its way" {
  tab = open_tab("/")
  point_at_square(tab, "a3")
  tab.pointer_down()
  for name in ["a4", "a5", "b5", "c5", "c4"] { point_at_square(tab, name) }
  tab.pointer_up()
  expect tab.attribute(css(".trail polyline"), "points")
    == "50,250 50,350 50,450 50,350 150,350 250,350"
}

test "a finger draws too" {
  tab = test_tabs.open_blank_tab()
  tab.add_touch_screen()
  tab.visit("/")
  tab.finger_down(css("#board"), 50.0, 250.0)
  tab.finger_move(css("#board"), 250.0, 250.0)
  tab.finger_up()
  tab.finger_down(css("#board"), 250.0, 250.0)
  tab.finger_up()
  expect text_of(tab, "#advice") == "After step 3, the red decoy is on c3."
  expect tab.count(css(".preview")) == 0
}

// In SVG, what comes later is on top.
fn number_over_the_cats(tab: BrowserTab, square: Str) -> Text {
  text_of(tab, ".cat-token ~ .trail:not(:has(~ .token)) [data-square={square}]")
}

test "a step's number can be read where a cat stands, while drawing and in a replay" {
  tab = open_tab("/")
  choose(tab, ["Wide", "One ear", "Blank", "Swerve", "Fickle"])
  open_act(tab, "The real mouse")
  click_squares(tab, "h7 h6 g6 f6")
  expect cat_pose(tab, "blueprint").starts_with("g6") and number_over_the_cats(tab, "g6") == "2"

  open_act(tab, "New rehearsal")
  click_squares(tab, "h7 h5")
  tab.click("Release the decoy")
  wait(10s)
  expect cat_pose(tab).starts_with("h5") and number_over_the_cats(tab, "h5") == "2"
}

test "the advice says what the model does, and then that the second decoy needs a path" {
  tab = open_tab("/?kitchen=1")
  choose(tab, ["Wide", "Keen", "Brief", "Spin", "Farthest"])
  draw_by_keys(tab, ">>")
  expect text_of(tab, "#advice")
    == "After step 2, the red decoy is on c3. Your model hears the red decoy and spins right round."
  tab.click("Second decoy")
  tab.click("Red decoy 2/18")
  expect text_of(tab, "#advice") == "Draw a path for the violet decoy too."
  expect tab.is_disabled("Release both decoys")
}
