// Nothing that's drawn is lost, however the player leaves the kitchen.
import test_tabs { BrowserTab, css, open_tab }
import ./player { open_act }
import ./rules/grid { Direction }

with test_tabs

type Stroke =
  | step(Direction)
  | wait
  | next_hole
  | clear
  | undo
  | add_second
  | remove_second
  | select_first
  | release
  | switch_board

type Strokes = List<Stroke> where it.size <= 12

type Exit = reload | next_kitchen | new_tab

fn click_if_offered(tab: BrowserTab, target: Str) {
  if tab.is_visible(target) and tab.is_enabled(target) { tab.click(target) }
}

fn is_plotting_mouse(tab: BrowserTab) -> Bool { tab.is_visible("Risk the mouse") }

fn make(tab: BrowserTab, stroke: Stroke) {
  match stroke {
    :step(direction) => tab.press_in(css("#board"), direction.word)
    :wait => tab.press("w")
    :next_hole => tab.press("h")
    :clear => click_if_offered(tab, "Clear")
    :undo => click_if_offered(tab, "Undo")
    :add_second => for label in ["Second decoy", "Spare decoy"] { click_if_offered(tab, label) }
    :remove_second => click_if_offered(tab, "Take back the violet decoy")
    :select_first => tab.click(css(".route:first-child"))
    :release => {
      // A third release might use the last decoy, and with it goes the board for rehearsals.
      if tab.is_visible("Rehearsal 2") { return }
      for label in ["Release the decoy", "Release both decoys"] { click_if_offered(tab, label) }
      if not is_plotting_mouse(tab) { open_act(tab, "New rehearsal") }
    }
    :switch_board =>
      open_act(tab, if is_plotting_mouse(tab) { "New rehearsal" } else { "The real mouse" })
  }
}

// The routes on both boards, square by square.
fn drawn_routes(tab: BrowserTab) -> List<Text> {
  var routes = List<Text>()
  for act in ["New rehearsal", "The real mouse"] {
    open_act(tab, act)
    for role in ["red_decoy", "real_mouse", "violet_decoy"] {
      line = css(".trail[data-role={role}] polyline")
      if tab.count(line) > 0 {
        routes.push("{role} {tab.attribute(line, "points") else ""}")
      }
    }
  }

  routes
}

// Draws in the other kitchen too, which mustn't disturb this one.
fn leave_and_return(tab: BrowserTab, exit: Exit) -> BrowserTab {
  match exit {
    :reload => tab.reload()
    :next_kitchen => {
      tab.click("Next kitchen")
      tab.press("w")
      tab.click("Previous kitchen")
    }
    :new_tab => {
      tab.close()
      return open_tab("/")
    }
  }

  tab
}

test "whatever is drawn on either board is there on coming back" (strokes: Strokes, exit: Exit) {
  set_time_limit(300s)
  tab = open_tab("/")
  for stroke in strokes { make(tab, stroke) }
  before = drawn_routes(tab)
  expect before.size >= 2 and drawn_routes(leave_and_return(tab, exit)) == before
}
