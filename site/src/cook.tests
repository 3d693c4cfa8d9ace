// Plays kitchen 1000, which has the layout that's drawn in player.tests.
import test_tabs { BrowserTab, css, open_tab, wait }
import ./player {
  after_opening, cat_pose, choose, draw_by_keys, mouse_square, open_act, rehearse_opening, route_of,
  save_of, send_mouse, text_of,
}

with test_tabs

// The mouse's route starts out at a3, and the decoy's at h7. The hole after that is i6.
fn draw_plan(tab: BrowserTab, mouse: Str, decoy: Str) {
  open_act(tab, "The real mouse")
  draw_by_keys(tab, mouse)
  tab.click(css(".route:nth-child(2)"))
  draw_by_keys(tab, decoy)
}

// The mouse goes h7 h6 h5 g5 g4, and the decoy i6 i5 i4 i3 i2.
fn draw_safe_plan(tab: BrowserTab) { draw_plan(tab, "h^^<^", "h^^^^") }

fn choose_her(tab: BrowserTab) { choose(tab, ["Wide", "Keen", "Brief", "Spin", "Farthest"]) }

fn ready_to_plan() -> BrowserTab {
  tab = after_opening("/?kitchen=1000")
  choose_her(tab)
  tab
}

test "a pair leaves four cats, the true model's plan bells her, and the answer has both mice" {
  tab = open_tab("/?kitchen=1000")
  draw_by_keys(tab, "h^^<^")
  tab.click("Second decoy")
  draw_by_keys(tab, "^^^^")
  tab.click("Release both decoys")
  wait(10s)
  expect text_of(tab, "#suspects") == "4 of 1,024 cats still fit"
    and tab.is_visible("2 decoys left")

  choose_her(tab)
  draw_safe_plan(tab)
  expect text_of(tab, "#advice")
    == "If your model is right, the mouse reaches her collar at step 4."
  expect send_mouse(tab)
    == "Your model says that this plan bells her. The rehearsals also fit 3 other cats."
  expect text_of(tab, ".ending h2, #tally") == "1 cat belled | The cat is belled!"
  expect text_of(tab, ".ending p").starts_with("It took 4 steps, with 2 decoys to spare.")
  expect cat_pose(tab).starts_with("g4") and tab.count(css(".timeline button")) == 4

  open_act(tab, "A safe plan")
  expect tab.count(css(".timeline button")) == 4 and tab.count(css(".belled")) == 1
  expect mouse_square(tab, "real_mouse") == "g4" and mouse_square(tab, "violet_decoy") == "i2"
}

test "a model with the wrong preference matches one decoy, and is wrong about the plan" {
  tab = ready_to_plan()
  expect text_of(tab, "#caption").starts_with("Step 5.") and mouse_square(tab, "red_decoy") == "h5"
  expect tab.count(css("[data-fate=caught]")) == 1
  expect text_of(tab, "#suspects") == "16 of 1,024 cats still fit"
  tab.click("Nearest")
  draw_safe_plan(tab)
  expect text_of(tab, "#advice") == "Your model would catch the mouse at step 3."
  expect mouse_square(tab, "real_mouse") == "g5"
  expect send_mouse(tab)
    == "Your model says that the mouse will be caught! The rehearsals also fit 15 other cats."
  expect text_of(tab, ".ending p")
    == "It took 4 steps, with 3 decoys to spare. Your model missed her preference."
}

test "the cook comes in before a catch on step 7, and a reload doesn't change that" {
  tab = ready_to_plan()
  draw_plan(tab, "h.^.", "hh.")
  expect send_mouse(tab)
    == "Your model says that the cook will come in first, which loses the game! The rehearsals also fit 15 other cats."
  for _ in 0..2 {
    expect tab.count(css(".timeline button")) == 6 and cat_pose(tab) == "g6 east"
    expect text_of(tab, ".ending h2") == "The cook came in." and tab.is_visible("Too late")
    expect text_of(tab, ".ending p").starts_with("There was a safe plan of 4 steps.")
    tab.reload()
  }
}

test "a catch on step 6 counts" {
  tab = ready_to_plan()
  draw_plan(tab, "h^..", "hh.")
  expect send_mouse(tab)
    == "Your model says that the mouse will be caught! The rehearsals also fit 15 other cats."
  expect text_of(tab, ".ending h2") == "The cat has had her supper."
  expect tab.count(css(".timeline button")) == 6 and mouse_square(tab, "real_mouse") == "h6"
}

test "the forecast of step 6 has a catch that comes then, or else the cook" {
  tab = ready_to_plan()
  open_act(tab, "The real mouse")
  tab.click(css(".route:nth-child(2)"))
  draw_by_keys(tab, "hh.")
  tab.click(css(".route:nth-child(1)"))
  draw_by_keys(tab, "h.^....")
  expect text_of(tab, "#advice")
    == "After step 6, the mouse is on h6. Then the cook would come in, with the cat not belled."
  tab.click("Clear")
  draw_by_keys(tab, "^.....")
  expect text_of(tab, "#advice") == "Your model would catch the mouse at step 6."
}

test "the fifth decoy is kept back in every tab, and still goes with the mouse" {
  tab = open_tab("/?kitchen=1000")
  for _ in 0..3 { rehearse_opening(tab) }
  open_act(tab, "New rehearsal")
  expect tab.is_disabled("Second decoy") and tab.is_visible("1 decoy left")
  rehearse_opening(tab)
  expect tab.is_visible("Rehearsal 4") and not tab.is_visible("New rehearsal")
  tab.reload()
  for it in [tab, open_tab("/")] {
    expect it.is_visible("Rehearsal 4") and not it.is_visible("New rehearsal")
  }

  choose_her(tab)
  draw_safe_plan(tab)
  send_mouse(tab)
  expect text_of(tab, ".ending p").starts_with("It took 4 steps, with 0 decoys to spare.")
}

test "a tab that slept through four rehearsals can't release the decoy that's kept back" {
  (asleep, awake) = (open_tab("/?kitchen=1000"), open_tab("/?kitchen=1000", browser: "awake"))
  for _ in 0..4 { rehearse_opening(awake) }
  asleep.store(:local, "belling-the-cat", save_of(awake), is_heard: false)
  rehearse_opening(asleep)
  expect asleep.is_visible("Rehearsal 4") and not asleep.is_visible("Rehearsal 5")
}

test "a rehearsal may take 18 steps, but the real board has two routes of one to six" {
  tab = open_tab("/?kitchen=1000")
  draw_by_keys(tab, ".".repeat(18))
  tab.click("Release the decoy")
  wait(20s)
  expect tab.count(css(".timeline button")) == 22
  choose_her(tab)
  open_act(tab, "The real mouse")
  expect text_of(tab, ".route") == "Mouse 0/6 | Violet decoy 0/6"
  expect not tab.is_visible("Take back the violet decoy") and not tab.is_visible("Spare decoy")
  for index in 1..=2 {
    expect tab.is_disabled("Risk the mouse")
    tab.click(css(".route:nth-child({index})"))
    draw_by_keys(tab, ".......")
    expect text_of(tab, "#advice") == "That's too far. A route has 6 steps at most."
  }

  // The plan is saved, and the kitchen before has a board of its own.
  tab.click("Previous kitchen")
  expect text_of(tab, ".route") == "Red decoy 0/18"
  open_act(tab, "The real mouse")
  expect text_of(tab, ".route") == "Mouse 0/18"
  tab.click("Next kitchen")
  open_act(tab, "The real mouse")
  expect text_of(tab, ".route") == "Mouse 6/6 | Violet decoy 6/6"
  expect not tab.is_disabled("Risk the mouse")
}

test "the hint keeps what's drawn, and adds to the shorter route until the plan bells the model" {
  set_time_limit(120s)
  tab = open_tab("/?kitchen=1000")
  choose_her(tab)
  draw_plan(tab, "h^^", "h^")
  for sizes in [(2, 2), (3, 2), (3, 3), (4, 3), (4, 3)] {
    tab.click("Hint for the route")
    expect text_of(tab, ".route") == "Mouse {sizes.0}/6 | Violet decoy {sizes.1}/6"
  }

  expect tab.is_visible("This plan already bells your model.")
  expect route_of(tab, "real_mouse") == "h7 h6 h5 g5 g4"
  expect route_of(tab, "violet_decoy") == "i6 i5 i4 i3"

  choose(tab, ["Close", "Homebody", "Swerve", "Nearest"])
  tab.click("Hint for the route")
  expect tab.is_visible(
    "No plan bells your model. One bells the real cat, so your model isn't her."
  )
}

test "the hint names two holes when there's no way on, and leaves the drawing alone" {
  tab = open_tab("/?kitchen=1000")
  choose_her(tab)
  draw_plan(tab, "^^", "")
  expect text_of(tab, "#cook-rule") == "The mouse goes with the decoy that was kept back."
  tab.click("Wait")
  tab.click("Hint for the route")
  expect tab.is_visible(
    "There's no way on from here. Your model can be belled if the mouse starts from h7 and the decoy from i6."
  )
  expect text_of(tab, ".route") == "Mouse 2/6 | Violet decoy 1/6"
  expect text_of(tab, ".route[aria-pressed=true]") == "Mouse 2/6"
}

// The words, and the number of footsteps that are filled in.
fn countdown(tab: BrowserTab) -> (Text, Int) {
  (text_of(tab, "#countdown"), tab.count(css(".footsteps .left")))
}

test "the notice counts down as a plan is drawn and run, and not in a rehearsal" {
  tab = ready_to_plan()
  expect countdown(tab) == ("6 steps before the cook comes", 6)
  draw_plan(tab, "h^^<^", "h^^^^.")
  expect countdown(tab) == ("1 step before the cook comes", 1)
  tab.click("Risk the mouse")
  tab.click("Send the mouse")
  wait(700ms)
  expect countdown(tab) == ("5 steps before the cook comes", 5)
  wait(10s)
  expect countdown(tab) == ("2 steps before the cook comes", 2)
}

test "two routes of one step end the run at step 5, and then the cook comes in" {
  tab = ready_to_plan()
  draw_plan(tab, "h^", "hh.")
  expect send_mouse(tab).contains("the cook will come in") and tab.is_visible("The cook came in.")
  expect tab.count(css(".timeline button")) == 5 and countdown(tab).1 == 0
}

test "a cook's kitchen says from the start that a decoy is kept back, and the help has its rules" {
  tab = open_tab("/?kitchen=1000")
  expect tab.is_visible("4 decoys left") and tab.is_visible("The cook is on her way")
  expect text_of(tab, "#cook-rule").contains("only four decoys. One is kept back")
  expect tab.count(css(".cooks")) == 1
  tab.click("Previous kitchen")
  expect tab.count(css(".cooks, .cook-notice")) == 0 and tab.is_visible("5 decoys left")
  tab.click("How to play")
  expect tab.has_text(css("dialog"), "The cook comes in after step 6.")
}

test "on a phone, a cook's kitchen fits, and its notice is on the first screen" {
  set_time_limit(120s)
  tab = open_tab("/?kitchen=1000")
  tab.resize(360, 640)
  for act in ["New rehearsal", "The real mouse"] {
    open_act(tab, act)
    notice = tab.bounding_box(css(".cook-notice"))
    expect notice.y + notice.height < 640.0 and not tab.overflows_horizontally(css("html"))
  }
}
