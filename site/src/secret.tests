// Plays the same game against cats who give the same replays, and compares the pages.
import test_tabs { BrowserTab, css, open_tab, wait }
import ./player { cat_pose, open_act, text_of }
import ./rules/deal
import ./rules/grid
import ./rules/habits { Habits }
import ./rules/sketch { Habit, Sketch }
import ./state/dealer { Rigging }

shared type Swap { cat: Habits? = none }

Swap is Rigging {
  fn other_cat(self) -> Habits? { @cat }
}

with test_tabs, Rigging = Swap {}

// Kitchen 1's own cat.
const her = Habits {
  sight: :wide,
  hearing: :one_ear,
  memory: :blank,
  turning: :swerve,
  preference: :fickle,
}

// What the page marks without words.
const selectors: List<Text> = [
  "*", "[disabled]", "[aria-disabled=true]", "[aria-pressed=true]", "[aria-current]", ".wrong",
  ".danger", ".success", ".footsteps .left", ".noticing", ".alarm", ".hers", "[data-fate=caught]",
  "[data-fate=at_collar]",
]

fn attribute_if_drawn(tab: BrowserTab, selector: Str, name: Str) -> Text {
  if tab.count(css(selector)) == 0 { "" } else { tab.attribute(css(selector), name) else "" }
}

// The page's words, its marks, what's on the board, and what it has saved.
fn look(tab: BrowserTab) -> Text {
  var lines: List<Text> = [tab.title(), tab.screen()]
  for selector in selectors { lines.push("{selector}: {tab.count(css(selector))}") }
  for coat in ["fur", "blueprint"] {
    if tab.count(css("[data-coat={coat}]")) > 0 { lines.push(cat_pose(tab, coat)) }
  }

  lines.push(attribute_if_drawn(tab, ".way-in", "data-square"))
  for role in ["red_decoy", "violet_decoy", "real_mouse"] {
    lines.push(attribute_if_drawn(tab, ".mouse-token[data-role={role}]", "data-square"))
  }

  for square in grid.all_squares {
    for sense in ["seen", "heard"] {
      if tab.count(css("[data-{sense}={square.name()}]")) > 0 {
        lines.push("{sense} {square.name()}")
      }
    }
  }

  for key in tab.stored_keys(:local) { lines.push(tab.stored(:local, key) else "") }
  lines.join("\n")
}

fn titles(cat: Habits) -> List<Text> {
  Habit.all.filter_map(habit => Sketch.of(cat).choice(habit)).map(choice => choice.words().0)
}

fn assemble(tab: BrowserTab, model: Habits) {
  for title in titles(model) { tab.click(title) }
}

// Draws a decoy's path with these keys, watches it, and looks at the page along the way.
fn watch_decoy(tab: BrowserTab, keys: [Str], edit looks: List<Text>) {
  for key in keys { tab.press(key) }
  looks.push(look(tab))
  tab.click("Release the decoy")
  for time in [700ms, 10s] {
    wait(time)
    looks.push(look(tab))
  }
}

fn try_model(tab: BrowserTab, model: Habits, edit looks: List<Text>) {
  assemble(tab, model)
  tab.click("Hint for the model")
  looks.push(look(tab))
}

// Follows the hints as far as they go, and stops at the last question.
fn plot_route(tab: BrowserTab, edit looks: List<Text>) {
  open_act(tab, "The real mouse")
  for _ in 0..3 {
    for _ in 0..4 { tab.click("Hint for the route") }
    looks.push(look(tab))
  }

  tab.click("Risk the mouse")
  looks.push(look(tab))
}

// How the page looked at each stage of a game, and then what its ending said of the model.
fn play_against(
  number: deal.Number,
  cat: Habits,
  keys: [Str],
  first: Habits,
  last: Habits,
) -> (List<Text>, Text) {
  Rigging.cat = cat
  tab = open_tab("/?kitchen={number}", browser: titles(cat).join(" "))
  var looks: List<Text> = [look(tab)]
  assemble(tab, first)
  watch_decoy(tab, keys, edit looks)
  try_model(tab, first, edit looks)
  try_model(tab, last, edit looks)
  tab.reload()
  looks.push(look(tab))
  tab.click("Copy game link")

  // Each browser in a test has a host of its own.
  link = tab.copied() else panic("there has been a rehearsal")
  looks.push(link.cut('?').1 else panic("it names the kitchen"))
  plot_route(tab, edit looks)
  tab.click("Send the mouse")
  wait(20s)
  ending = text_of(tab, ".ending p")
  tab.close()
  (looks, ending)
}

// The player tries the model `first`, and settles on the kitchen's own cat, which is wrong about
// all the others.
fn expect_same_page(number: deal.Number, others: [Habits], keys: [Str], first: Habits) {
  own = deal.deal(number).cat
  (expected, her_ending) = play_against(number, own, keys, first, own)
  expect her_ending.ends_with("Your model had all five of her habits.")
  for other in others {
    (looks, ending) = play_against(number, other, keys, first, own)
    for index, seen in looks { expect seen == expected[index] }
    expect ending.contains("Your model missed her")
  }
}

// Between the four of them, they have every answer to every habit.
const unlike_her: List<Habits> = [
  Habits { sight: :stare, hearing: :dull, memory: :brief, turning: :left, preference: :nearest },
  Habits {
    sight: :wedge,
    hearing: :close,
    memory: :dogged,
    turning: :right,
    preference: :farthest,
  },
  Habits { sight: :motion, hearing: :keen, memory: :homebody, turning: :spin, preference: :loyal },
]

test "after a decoy that no cat notices, the page is the same whichever she is" {
  set_time_limit(180s)
  expect_same_page(each(1, 1000), unlike_her, ["up"], unlike_her[0])
}

test "after a chase, the page is the same for the cats who would have chased alike" {
  set_time_limit(180s)
  twins = [
    Habits { ..her, hearing: :keen, memory: :brief, preference: :loyal },
    Habits { ..her, memory: :dogged, preference: :nearest },
  ]

  expect_same_page(1, twins, ["h", "up", "up"], Habits { ..twins[0], sight: :stare })
}

test "in a cook's kitchen, the page is the same for cats who chase alike but need other plans" {
  set_time_limit(180s)
  own = deal.deal(1000).cat
  twins = [
    Habits { ..own, preference: :nearest },
    Habits { ..own, memory: :homebody, preference: :loyal },
  ]
  expect_same_page(1000, twins, ["h", "up", "up"], Habits { ..twins[0], sight: :stare })
}
