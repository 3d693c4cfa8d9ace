// Nothing that's drawn is lost, however the player leaves the kitchen.
import test_tabs { BrowserTab, css, open_tab }
import ./player { draw_by_keys, open_act, route_of }

with test_tabs

type Stroke = step | wait | next_hole | clear | undo | add_second | remove_second | release

type Exit = next_kitchen | reload | new_tab

fn make(tab: BrowserTab, stroke: Stroke) {
  is_real = tab.is_visible("Risk the mouse")
  match stroke {
    :step => tab.press("up")
    :wait => tab.click("Wait")
    :next_hole => tab.press("h")
    :clear => tab.click("Clear")
    :undo => tab.click("Undo")
    :add_second => {
      if tab.count(css(".route")) == 2 { make(tab, :remove_second) }
      tab.click(if is_real { "Spare decoy" } else { "Second decoy" })
    }
    :remove_second => tab.click("Take back the violet decoy")
    :release => {
      open_act(tab, "New rehearsal")
      tab.click("Release both decoys")
    }
  }
}

// The routes on both boards, square by square.
fn both_boards(tab: BrowserTab) -> List<Text> {
  var routes = List<Text>()
  for act in ["New rehearsal", "The real mouse"] {
    open_act(tab, act)
    for role in ["red_decoy", "real_mouse", "violet_decoy"] {
      if route_of(tab, role) is some(route) { routes.push("{role} {route}") }
    }
  }

  routes
}

fn leave_and_return(tab: BrowserTab, exit: Exit) -> BrowserTab {
  match exit {
    :reload => tab.reload()
    :next_kitchen => {
      // What's drawn there mustn't disturb this kitchen.
      tab.click("Next kitchen")
      tab.press("w")
      tab.click("Previous kitchen")
    }
    :new_tab => {
      tab.close()
      return open_tab("/")
    }
  }

  tab
}

test "whatever was last done on either board, both boards are the same on coming back" {
  set_time_limit(180s)
  var tab = open_tab("/")
  for act in each(["New rehearsal", "The real mouse"], ["The real mouse", "New rehearsal"]) {
    open_act(tab, act)
    for stroke in [Stroke.step, :add_second, :wait] { make(tab, stroke) }
  }

  make(tab, each(Stroke.all))
  before = both_boards(tab)
  expect before.size >= 3
  for exit in Exit.all {
    tab = leave_and_return(tab, exit)
    expect both_boards(tab) == before
  }
}

test "two tabs each draw for themselves, and neither saves over the other's board" {
  (first, second) = (open_tab("/"), open_tab("/"))
  open_act(first, "The real mouse")
  first.press("up")
  second.press("down")

  // There's nothing to undo here, and there's a wall to the left, so these change nothing.
  open_act(second, "The real mouse")
  for key in ["backspace", "left"] { second.press(key) }
  expect both_boards(first) == ["red_decoy a3", "real_mouse a3 a2"]
  expect both_boards(open_tab("/")) == ["red_decoy a3 a4", "real_mouse a3 a2"]
}

test "each board keeps its own Undo steps while the other is showing" {
  tab = open_tab("/")
  draw_by_keys(tab, "vv")
  open_act(tab, "The real mouse")
  expect tab.is_disabled("Undo")
  draw_by_keys(tab, "^^")
  for act in ["New rehearsal", "The real mouse"] {
    open_act(tab, act)
    tab.click("Undo")
  }

  expect both_boards(tab) == ["red_decoy a3 a4", "real_mouse a3 a2"]
}
