import test_tabs { BrowserTab, css, open_tab, wait }
import ./player {
  cat_pose, choose, click_squares, draw_by_keys, open_act, rehearse, route_of, send_mouse, text_of,
}
import ./sample_links { near, sure }

with test_tabs

const safe_clicks = "h7 h6 g6 f6 e6 e5 f5 f6 e6"

// One rehearsal, which can't tell her one ear from keen ones, and a model that matches it.
fn ready_to_plot(hearing: Str, preference: Str = "Fickle") -> BrowserTab {
  tab = open_tab("/")
  rehearse(tab, "h7 h5")
  choose(tab, ["Wide", hearing, "Blank", "Swerve", preference])
  open_act(tab, "The real mouse")
  tab
}

test "the mouse won't go without a rehearsal and a model that matches it" {
  set_time_limit(120s)
  tab = open_tab("/")
  open_act(tab, "The real mouse")
  click_squares(tab, "b3")
  expect text_of(tab, "#advice") == "No mouse will go before there has been a rehearsal."
  rehearse(tab, "h7 h5")
  open_act(tab, "The real mouse")
  expect text_of(tab, "#advice") == "No mouse will go until your model has all five habits."
  choose(tab, ["Wide", "Dull", "Blank", "Swerve", "Loyal"])
  expect text_of(tab, "#advice") == "No mouse will go until your model matches every rehearsal."
  expect tab.is_disabled("Risk the mouse") and tab.is_visible("Not ready")

  tab.click("Keen")
  expect not tab.is_disabled("Risk the mouse") and tab.is_visible("Ready")
  expect text_of(tab, ".route") == "Mouse 1/18"
}

test "a true model bells the cat, and nothing is revealed until the mouse gets there" {
  set_time_limit(120s)
  tab = ready_to_plot("One ear")
  expect tab.attribute(css(".way-in"), "data-square") == "f3"
  click_squares(tab, safe_clicks)
  expect text_of(tab, "#advice")
    == "If your model is right, the mouse reaches her collar at step 8."
  tab.click("Risk the mouse")
  expect tab.is_visible(
    "Your model says that this route bells her. The rehearsals also fit 31 other cats."
  )
  tab.click("Send the mouse")
  wait(3s)
  expect tab.count(css(".ending, .hers, .belled")) == 0 and not tab.is_visible("A safe route")

  wait(5s)
  expect text_of(tab, ".ending h2") == "The cat is belled!" and tab.count(css(".belled")) == 1
  expect text_of(tab, ".ending p")
    == "It took 8 steps, with 4 decoys to spare. Your model had all five of her habits."
  expect tab.count(css("[aria-pressed=true] .hers")) == 5
  expect not tab.is_visible("New rehearsal") and tab.is_disabled("Keen")
}

test "Not yet keeps the mouse and its route" {
  set_time_limit(120s)
  tab = ready_to_plot("One ear")
  click_squares(tab, "h7 h5")
  tab.click("Risk the mouse")
  expect tab.has_text(css("dialog"), "Your model says that the mouse will be caught!")
  tab.click("Not yet")
  wait(10s)
  expect text_of(tab, ".route") == "Mouse 2/18" and tab.is_visible("Ready")
}

test "a lost game shows the habits that were missed, and a safe route" {
  set_time_limit(120s)
  tab = ready_to_plot("Keen", preference: "Loyal")
  click_squares(tab, "h7 h5")
  send_mouse(tab)
  expect text_of(tab, ".ending h2") == "The cat has had her supper."
  expect text_of(tab, ".ending p")
    == "There was a safe route of 8 steps. Your model missed her hearing and preference."
  expect text_of(tab, "[aria-pressed=false]:has(.hers) .title") == "One ear | Fickle"

  open_act(tab, "A safe route")
  tab.click("Step 8")
  expect text_of(tab, "#caption")
    == "Step 8. The mouse reaches her collar! She is startled and keeps still."
  expect cat_pose(tab).starts_with("e6")
}

test "a route that ends short of her loses the game" {
  set_time_limit(120s)
  tab = ready_to_plot("One ear")
  click_squares(tab, "a1")
  send_mouse(tab)
  expect text_of(tab, ".ending h2") == "The mouse lost its nerve." and tab.is_visible("Fell short")
}

test "a spare decoy can go along, and the game ends with the mouse's run and not the decoy's" {
  set_time_limit(120s)
  tab = ready_to_plot("One ear")
  click_squares(tab, safe_clicks)
  tab.click("Spare decoy")
  click_squares(tab, "a3 a1")
  for _ in 0..10 { tab.click("Wait") }
  send_mouse(tab)
  expect text_of(tab, ".ending p").starts_with("It took 8 steps, with 3 decoys to spare.")
  expect tab.count(css(".timeline button")) == 8
}

test "a spare decoy that's since been used in a rehearsal has to be taken back" {
  set_time_limit(120s)
  tab = ready_to_plot("One ear")
  click_squares(tab, safe_clicks)
  tab.click("Spare decoy")
  tab.click("Wait")
  for _ in 0..4 { rehearse(tab, "a2") }
  open_act(tab, "The real mouse")
  expect text_of(tab, "#advice") == "There's no decoy left to be the violet one, so take it back."
  expect tab.is_disabled("Risk the mouse")
  tab.click("Take back the violet decoy")
  expect tab.is_disabled("Spare decoy") and not tab.is_disabled("Risk the mouse")
}

test "a win by a longer route says how short it could have been" {
  set_time_limit(120s)
  tab = ready_to_plot("One ear")
  click_squares(tab, "h7 h7 h6 g6 f6 e6 e5 f5 f6 e6")
  send_mouse(tab)
  expect text_of(tab, ".ending p").starts_with("It took 9 steps, where 8 would do, with 4 decoys")
}

test "Back, while the question is open, risks neither kitchen's mouse" {
  set_time_limit(120s)
  tab = ready_to_plot("One ear")

  // Kitchen 2's cat takes no notice of a decoy that waits at its hole.
  tab.click("Next kitchen")
  tab.click("Wait")
  tab.click("Release the decoy")
  choose(tab, ["Wide", "Keen", "Blank", "Spin", "Loyal"])
  open_act(tab, "The real mouse")
  tab.click("Wait")
  tab.click("Risk the mouse")
  expect tab.is_visible("Send the mouse")
  tab.back()
  expect not tab.is_visible("Send the mouse")
  expect text_of(tab, "#kitchen-number") == "Kitchen 1" and tab.is_visible("Ready")
  tab.forward()
  expect text_of(tab, "#kitchen-number") == "Kitchen 2" and tab.is_visible("Ready")
}

test "the mouse goes by the route that the question was about, though a finger was still drawing" {
  set_time_limit(120s)
  tab = ready_to_plot("One ear")
  click_squares(tab, "a1")

  // Lifting a finger from the route's end adds a wait.
  tab.finger_down(css("#board"), 50.0, 50.0)
  tab.press_in("Risk the mouse", "enter")
  tab.finger_up()
  tab.click("Send the mouse")
  expect route_of(tab, "real_mouse") == "a3 a2 a1"
}

test "with two cats left, the verdict, the hint and the question all say so" {
  tab = open_tab(near)
  expect text_of(tab, "#verdict") == "✓ It matches every rehearsal, but so does one other cat."
  tab.click("Hint for the model")
  expect tab.is_visible(
    "Only her preference is unsettled. It shows when she notices two decoys at once."
  )
  open_act(tab, "The real mouse")
  tab.click("Wait")
  tab.click("Risk the mouse")
  expect text_of(tab, "dialog p")
    == "Your model says that this route ends short of her collar, which loses the game! The rehearsals also fit 1 other cat."
}

test "with one cat left, the page says that it's her, and the mouse's tab follows its run" {
  tab = open_tab(sure)
  expect text_of(tab, "#suspects") == "Only 1 cat in 1,024 still fits"
  expect text_of(tab, "#verdict")
    == "✓ It matches every rehearsal, and no other cat does. This is her."
  tab.click("Hint for the model")
  expect tab.is_visible("There's nothing more to learn. Plot the real mouse's route.")

  open_act(tab, "The real mouse")
  draw_by_keys(tab, "h^<<<^>v<")
  expect route_of(tab, "real_mouse") == safe_clicks
  tab.click("Risk the mouse")
  expect text_of(tab, "dialog p")
    == "Your model says that this route bells her. No other cat fits the rehearsals."
  tab.click("Send the mouse")
  wait(3s)
  expect text_of(tab, "[aria-selected=true] small") == "Under way…"
  wait(5s)
  expect text_of(tab, "[aria-selected=true] small") == "Belled her"
}
