// What a player does and reads, for the page tests. Kitchen 1 is drawn here as in
// rules/helpers.tests. Its cat has wide sight, one ear and a blank memory. She swerves, and she's
// fickle.
//
//       abcdefghi
//     1 ....#####
//     2 ...!.....
//     3 o..~..>..
//     4 ...~..!#.
//     5 .##~~~...
//     6 .##.~~!.o
//     7 #.~~~~.o.
import test_tabs { BrowserTab, css, wait }
import ./rules/helpers

// The square may be in the bottom wall, as h8 is.
pub fn point_at_square(tab: BrowserTab, name: Str) {
  square = helpers.at(name)
  tab.point_at(css("#board"), F64(square.column * 100 + 50), F64(min(square.row * 100 + 50, 720)))
}

pub fn click_squares(tab: BrowserTab, names: Str) {
  for name in names.split(' ') {
    point_at_square(tab, name)
    tab.pointer_down()
    tab.pointer_up()
  }
}

pub fn text_of(tab: BrowserTab, selector: Str) -> Text { tab.texts(css(selector)).join(" | ") }

pub fn mouse_square(tab: BrowserTab, role: Str) -> Text? {
  tab.attribute(css(".mouse-token[data-role={role}]"), "data-square")
}

// Her square and heading, such as "g3 east".
pub fn cat_pose(tab: BrowserTab, coat: Str = "fur") -> Text {
  token = css("[data-coat={coat}]")
  "{tab.attribute(token, "data-square") else "?"} {tab.attribute(token, "data-facing") else "?"}"
}

pub fn open_act(tab: BrowserTab, title: Str) { tab.click(css("[role=tab] b", text: title)) }

// Draws a path by clicking these squares, lets the decoy go, and waits for the replay to end.
pub fn rehearse(tab: BrowserTab, squares: Str) {
  open_act(tab, "New rehearsal")
  click_squares(tab, squares)
  tab.click("Release the decoy")
  wait(20s)
}

pub fn choose(tab: BrowserTab, titles: [Str]) {
  for title in titles { tab.click(title) }
}
