// What a player does and reads, for the page tests. Kitchen 1 is drawn here as in
// rules/helpers.tests. Its cat has wide sight, one ear and a blank memory. She swerves, and she's
// fickle.
//
//       abcdefghi
//     1 ....#####
//     2 ...!.....
//     3 o..~..>..
//     4 ...~..!#.
//     5 .##~~~...
//     6 .##.~~!.o
//     7 #.~~~~.o.
import test_tabs { BrowserTab, css, open_tab, wait }
import ./rules/grid { Square, all_squares }
import ./rules/helpers

// The square may be in the bottom wall, as h8 is.
pub fn point_at_square(tab: BrowserTab, name: Str) {
  square = helpers.at(name)
  tab.point_at(css("#board"), F64(square.column * 100 + 50), F64(min(square.row * 100 + 50, 720)))
}

pub fn click_squares(tab: BrowserTab, names: Str) {
  for name in names.split(' ') {
    point_at_square(tab, name)
    tab.pointer_down()
    tab.pointer_up()
  }
}

// The strokes are "h" for the next hole, ^ > v < for a step, and a dot for a wait.
pub fn draw_by_keys(tab: BrowserTab, strokes: Str) {
  for key in strokes.bytes {
    tab.press(["h", "up", "right", "down", "left", "w"]["h^>v<.".find(key) else panic("no key")])
  }
}

pub fn text_of(tab: BrowserTab, selector: Str) -> Text { tab.texts(css(selector)).join(" | ") }

// The small print on each tab, such as "✓ Matches | 4 decoys left | Ready".
pub fn marks(tab: BrowserTab) -> Text { text_of(tab, "[role=tab] small") }

// The cards that are chosen for the model.
pub fn cards(tab: BrowserTab) -> Text { text_of(tab, "[aria-pressed=true] .title") }

pub fn save_of(tab: BrowserTab) -> Text? { tab.stored(:local, "belling-the-cat") }

// The route that the board shows for a mouse, such as "a3 b3", or none if that mouse isn't there.
pub fn route_of(tab: BrowserTab, role: Str) -> Text? {
  line = css(".trail[data-role={role}] polyline")
  if tab.count(line) == 0 { return none }
  points = tab.attribute(line, "points") else panic("a line has points")
  points.split(' ').list().map(point => square_at(point).name()).join(" ")
}

fn square_at(point: Str) -> Square {
  all_squares.first_where(it => point == "{it.column * 100 + 50},{it.row * 100 + 50}")
    else panic("a route goes through the middles of squares")
}

pub fn mouse_square(tab: BrowserTab, role: Str) -> Text? {
  tab.attribute(css(".mouse-token[data-role={role}]"), "data-square")
}

// Her square and heading, such as "g3 east".
pub fn cat_pose(tab: BrowserTab, coat: Str = "fur") -> Text {
  token = css("[data-coat={coat}]")
  "{tab.attribute(token, "data-square") else "?"} {tab.attribute(token, "data-facing") else "?"}"
}

pub fn open_act(tab: BrowserTab, title: Str) { tab.click(css("[role=tab] b", text: title)) }

// Draws a path by clicking these squares, lets the decoy go, and waits for the replay to end.
pub fn rehearse(tab: BrowserTab, squares: Str) {
  open_act(tab, "New rehearsal")
  click_squares(tab, squares)
  tab.click("Release the decoy")
  wait(20s)
}

// The rehearsal h7 h6 h5, with which most tests begin. In kitchen 1 she swerves to g4, steps to g5
// and swerves onto the decoy, which settles her sight and her turning. It's drawn by keys, since a
// click on the board would move a test to Chromium, which is slower.
pub fn rehearse_opening(tab: BrowserTab) {
  open_act(tab, "New rehearsal")
  draw_by_keys(tab, "h^^")
  tab.click("Release the decoy")
  wait(10s)
}

pub fn after_opening(address: Str) -> BrowserTab {
  tab = open_tab(address)
  rehearse_opening(tab)
  tab
}

pub fn choose(tab: BrowserTab, titles: [Str]) {
  for title in titles { tab.click(title) }
}

// Risks the mouse, says yes, and waits for its run to end. Returns what the question said.
pub fn send_mouse(tab: BrowserTab) -> ignorable Text {
  tab.click("Risk the mouse")
  question = text_of(tab, "dialog p")
  tab.click("Send the mouse")
  wait(20s)
  question
}
