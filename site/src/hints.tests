import test_tabs { BrowserTab, css, open_tab, wait }
import ./player { after_opening, choose, draw_by_keys, open_act, route_of, send_mouse, text_of }
import ./sample_links { full }

with test_tabs

test "a hint names a wrong habit, and then the habits that are still unsettled" {
  tab = after_opening("/")
  choose(tab, ["Wide", "Keen", "Dogged", "Spin", "Loyal"])
  tab.click("Hint for the model")
  expect tab.is_visible("Think again about her turning.")
  tab.click("Swerve")
  tab.click("Hint for the model")
  expect tab.is_visible("The rehearsals haven't settled her hearing, memory and preference.")
}

test "hints plot a route for the model, which is fatal if the model only seems to be her" {
  set_time_limit(120s)
  tab = after_opening("/")
  choose(tab, ["Wide", "One ear", "Dogged", "Swerve", "Loyal"])
  open_act(tab, "The real mouse")
  for _ in 0..19 { tab.click("Hint for the route") }
  expect text_of(tab, "#advice").starts_with("If your model is right, the mouse reaches her collar")
  expect tab.has_text(css(".toasts"), "This route already bells your model.")

  send_mouse(tab)
  expect text_of(tab, ".ending h2") == "The cat has had her supper."
  expect tab.count(css(".column.wrong")) == 1
}

test "a hint says when the route has gone too far wrong" {
  tab = after_opening("/")
  choose(tab, ["Wide", "One ear", "Blank", "Swerve", "Loyal"])
  open_act(tab, "The real mouse")
  for key in ["h", "up", "up", "w"] { tab.press(key) }
  tab.click("Hint for the route")
  expect tab.has_text(css(".toasts"), "can be belled by a mouse that goes alone from h7.")
  expect text_of(tab, ".route") == "Mouse 3/18"
}

test "hints draw only the mouse's route, and allow for a spare decoy's" {
  set_time_limit(120s)
  tab = open_tab(full)
  open_act(tab, "The real mouse")
  draw_by_keys(tab, "h")
  tab.click("Spare decoy")
  draw_by_keys(tab, "^")
  expect text_of(tab, "#advice") == "Draw a path for the mouse too."
  for presses in [10, 1] {
    for _ in 0..presses { tab.click("Hint for the route") }
    expect route_of(tab, "real_mouse") == "h7 h6 g6 g5 f5 f5 g5 g6 g5 f5 f6"
    expect route_of(tab, "violet_decoy") == "i6 i5"
    expect tab.is_visible("This route already bells your model.") == (presses == 1)
  }
}

test "a hint says when no lone mouse can bell the model, and draws nothing" {
  tab = open_tab(full)
  tab.click("Homebody")
  open_act(tab, "The real mouse")
  tab.click("Hint for the route")
  expect tab.is_visible(
    "No lone mouse can bell your model. One can bell the real cat, so your model isn't her."
  )
  expect route_of(tab, "real_mouse") == "a3"
}
