import test_tabs { BrowserTab, css, open_tab }
import ./player { after_opening, cat_pose, choose, open_act, rehearse, text_of }
import ./sample_links { two }

with test_tabs

test "each habit asks its question until one answer is chosen" {
  tab = open_tab("/")
  expect text_of(tab, "[data-habit=hearing] p")
    == "Hearing How far off does she hear a step on bare floor?"
  choose(tab, ["Keen", "Dogged", "Close"])
  expect text_of(tab, "[data-habit=hearing] p") == "Hearing She hears steps up to two squares away."
  expect tab.count(css(".choice[aria-pressed=true]")) == 2
}

fn shaded_squares(tab: BrowserTab, habit: Str) -> List<Int> {
  List.filled_by(4, i => tab.count(css("[data-habit={habit}] .choice:nth-child({i + 1}) .covered")))
}

test "the diagrams shade as many squares as each sense covers" {
  tab = open_tab("/")
  expect shaded_squares(tab, "sight") == [7, 9, 14, 43]
  expect shaded_squares(tab, "hearing") == [0, 12, 40, 24]
}

test "the model isn't checked until it's whole" {
  tab = after_opening("/")
  choose(tab, ["Wide", "One ear", "Blank", "Swerve"])
  expect text_of(tab, "[role=tab]:not(:last-child) small") == "Not checked | 4 decoys left"
  expect text_of(tab, "#model-caption") == "Choose all five habits to see your model beside her."
  tab.click("Nearest")
  expect text_of(tab, "[role=tab]:not(:last-child) small") == "✓ Matches | 4 decoys left"
  expect text_of(tab, "#model-caption")
    == "Your model sees the red decoy and swerves a square to her left."
}

test "the first wrong step is marked on the tab, the timeline and the board, and explained" {
  tab = after_opening("/")
  choose(tab, ["Wide", "Keen", "Blank", "Left", "Loyal"])
  expect text_of(tab, "[role=tab] .danger") == "✗ Step 1" and text_of(tab, ".column.wrong") == "1"
  expect cat_pose(tab) == "g4 south" and cat_pose(tab, "blueprint") == "g3 north"
  expect tab.count(css(".halo.wrong")) == 1
  expect text_of(tab, "#model-caption")
    == "First wrong step: your model hears the red decoy and turns left."
  expect tab.attribute(css(".column.wrong .real"), "data-deed") == "swerve_right"
  expect tab.attribute(css(".column.wrong .model"), "data-deed") == "turn_left"

  tab.click("Step forward")
  expect text_of(tab, "#model-caption") == "Your model went wrong at step 1."
    and tab.count(css(".halo")) == 0
}

test "mending one habit moves the replay on to the next wrong step" {
  tab = after_opening("/")
  choose(tab, ["Stare", "Close", "Blank", "Swerve", "Loyal"])
  expect text_of(tab, ".column[aria-current]") == "1"
  tab.click("Keen")
  expect text_of(tab, ".column[aria-current].wrong") == "3"
  expect text_of(tab, "#model-caption")
    == "First wrong step: your model notices nothing and keeps still."
}

test "the model is checked against every rehearsal, and not only the one that's showing" {
  set_time_limit(120s)
  tab = after_opening("/")
  choose(tab, ["Wide", "Keen", "Blank", "Swerve", "Loyal"])

  // The creak on d2 brings her to g2, facing up. The step onto d1 is then on her deaf side.
  rehearse(tab, "a2 d2 d1")
  open_act(tab, "Rehearsal 1")
  expect text_of(tab, "[role=tab]:not(:last-child) small") == "✓ Matches | ✗ Step 5 | 3 decoys left"
  expect text_of(tab, "#verdict") == "✗ It goes wrong at step 5 of rehearsal 2."
  tab.click("Show me")
  expect text_of(tab, "[role=tab][aria-selected=true] b") == "Rehearsal 2"
  expect text_of(tab, ".column[aria-current].wrong") == "5"
}

test "the shading shows what the model could sense before it moved" {
  tab = after_opening("/")
  choose(tab, ["Stare", "Close", "Blank", "Swerve", "Loyal"])
  expect tab.count(css("[data-seen]")) == 2
    and tab.count(css("[data-seen=h3], [data-seen=i3]")) == 2
  for name in ["e3", "f3", "h3", "i3", "f2", "g2", "h2", "f4", "g4", "g5", "d2", "g6"] {
    expect tab.count(css("[data-heard={name}]")) == 1
  }

  expect tab.count(css("[data-heard]")) == 12
}

test "the count of cats that fit falls with the evidence" {
  tab = open_tab("/")
  expect text_of(tab, "#suspects") == "She's one of 1,024 cats"

  // She hears at four squares, swerves, and sees a still decoy at her side. That leaves 1 sight,
  // 2 hearings, 4 memories, 1 turning and 4 preferences.
  rehearse(tab, "h7 h5")
  expect text_of(tab, "#suspects") == "32 of 1,024 cats still fit"
  choose(tab, ["Wide", "Keen", "Blank", "Swerve", "Loyal"])
  expect text_of(tab, "#verdict") == "✓ It matches every rehearsal, but so do 31 other cats."
}

test "on a later step, the shading is from where the model stood when the step began" {
  tab = after_opening("/")
  choose(tab, ["Stare", "Keen", "Blank", "Swerve", "Loyal"])
  tab.click("Step 2")

  // It looked down from g4, and then stepped to g5.
  expect cat_pose(tab, "blueprint") == "g5 south"
  expect tab.count(css("[data-seen]")) == 3 and tab.count(css("[data-seen=g5]")) == 1
}

test "a wrong memory is explained by what the model had in mind" {
  tab = open_tab(two)
  open_act(tab, "Rehearsal 2")
  for (title, slip) in [
    ("Dogged", "remembers a mouse and steps forward"),
    ("Homebody", "thinks only of her cushion and turns right"),
  ] {
    tab.click(title)
    expect text_of(tab, "[aria-selected=true] small") == "✗ Step 2"
    expect text_of(tab, "#model-caption") == "First wrong step: your model {slip}."
  }

  for _ in 0..2 { tab.click("Step back") }
  expect text_of(tab, "#caption, #model-caption")
    == "The cat is on her cushion. | So is your model."
}
