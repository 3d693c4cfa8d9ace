// Playing by touch, where the page has to keep still under a finger and leave it room to scroll.
import test_tabs { BoundingBox, BrowserTab, css, open_blank_tab, wait }
import ./player { cards, route_of, text_of }
import ./rules/helpers
import ./sample_links { full }

with test_tabs

fn open_phone(address: Str, width: Int, height: Int) -> BrowserTab {
  tab = open_blank_tab()
  tab.add_touch_screen()
  tab.resize(width, height)
  tab.visit(address)
  tab
}

// A point on the glass, which stays where it is however the page moves.
data Spot { x: F64, y: F64 }

fn middle(box: BoundingBox) -> Spot {
  Spot { x: box.x + box.width / 2.0, y: box.y + box.height / 2.0 }
}

fn board(tab: BrowserTab) -> BoundingBox { tab.bounding_box(css("#board")) }

fn spot_of(tab: BrowserTab, square: Str) -> Spot {
  middle(tab.bounding_boxes(css("#board .tile"))[helpers.at(square).index()])
}

fn touch(tab: BrowserTab, spot: Spot) {
  page = tab.bounding_box(css("html"))
  tab.finger_down(css("html"), spot.x - page.x, spot.y - page.y)
}

fn slide(tab: BrowserTab, spot: Spot) {
  page = tab.bounding_box(css("html"))
  tab.finger_move(css("html"), spot.x - page.x, spot.y - page.y)
}

fn tap_spot(tab: BrowserTab, spot: Spot) {
  touch(tab, spot)
  tab.finger_up()
}

fn tap_squares(tab: BrowserTab, squares: Str) {
  for square in squares.split(' ') { tap_spot(tab, spot_of(tab, square)) }
}

fn tap_act(tab: BrowserTab, title: Str) { tab.tap(css("[role=tab] b", text: title)) }

test "a level drag in a cook's kitchen draws a level route" {
  set_time_limit(120s)
  tab = open_phone("/?kitchen=1000", 375, 667)
  tap_act(tab, "The real mouse")
  start = board(tab)
  spots = ["b3", "c3", "d3", "e3", "f3", "g3"].map(square => spot_of(tab, square))
  touch(tab, spot_of(tab, "a3"))
  for spot in spots {
    slide(tab, spot)
    expect board(tab) == start
  }

  tab.finger_up()
  expect route_of(tab, "real_mouse") == "a3 b3 c3 d3 e3 f3 g3"
  expect not text_of(tab, "#advice").contains("That's too far")
}

// Taps the middle of a button, and then that same spot every half second.
fn tap_in_place(tab: BrowserTab, button: Str, times: Int) {
  spot = middle(tab.bounding_box(button))
  for _ in 0..times {
    tap_spot(tab, spot)
    wait(500ms)
  }
}

test "two taps on Undo take back two taps, as a path drops below ten steps" {
  set_time_limit(120s)
  tab = open_phone("/?kitchen=1", 360, 800)
  tap_squares(tab, "b3")
  tab.tap("Second decoy")
  tap_squares(tab, "h5 e5 e2 c2")
  tap_in_place(tab, "Undo", 2)
  expect tab.is_visible("5 decoys left")
  expect route_of(tab, "violet_decoy") == "h7 h6 h5 g5 f5 e5"
  expect route_of(tab, "red_decoy") == "a3 b3"
}

test "two taps on Undo take back the second decoy and the tap before it" {
  set_time_limit(120s)
  tab = open_phone("/?kitchen=1", each(344, 640, 667), 882)
  tap_squares(tab, "b3 d3")
  tab.tap("Second decoy")
  tap_in_place(tab, "Undo", 2)
  expect tab.is_visible("5 decoys left") and text_of(tab, ".route") == "Red decoy 1/18"
  expect route_of(tab, "red_decoy") == "a3 b3"
}

// The three boards that are drawn on. Kitchen 1 has a model, so that its advice is long.
table Sheet | address: Str     | act: Str {
  decoys    | full             | "New rehearsal"
  mouse     | full             | "The real mouse"
  plan      | "/?kitchen=1000" | "The real mouse"
}

// Each stroke is some keys, or a button's label. Between them, they change every word and count
// that a drawing can change.
table strokes_on(sheet: Sheet) -> List<Text> {
  :decoys => ["left", "right", "w w w w w w w w w", "Second decoy", "up up", "w w w w w w w w"]
  :mouse  => ["h up left", "w w w w w w w w", "Spare decoy", "w w w w w w w w w w", "Clear"]
  :plan   => ["w", "w w w", "w", "w", "w", "Violet decoy 0/6"]
}

fn make(tab: BrowserTab, stroke: Str) {
  if stroke[0] is 'A'..='Z' { return tab.tap(stroke) }
  for key in stroke.split(' ') { tab.press(key) }
}

// A count that gains a digit, or a word that gains a letter, rewraps its line over a band of widths
// that's about 8 px across.
const widths: List<Int> = List.filled_by(56, i => 320 + 7 * i) + [768, 1001, 1280]

// Where the things that have to keep still are, from the page's corner. The page's own size counts,
// since one that's scrolled to its end slides down as it gets shorter.
fn layout_at(tab: BrowserTab, width: Int) -> List<BoundingBox> {
  tab.resize(width, 700)
  boxes = tab.bounding_boxes(css("html, #board, .tools button"))
  expect not tab.overflows_horizontally(css("html"))
  boxes.map(box => BoundingBox { ..box, x: box.x - boxes[0].x, y: box.y - boxes[0].y })
}

test "at any width, nothing that's drawn moves the board, Wait or Undo" {
  set_time_limit(300s)
  sheet = each(Sheet.all)
  tab = open_phone(sheet.address, 320, 700)
  tap_act(tab, sheet.act)
  blank = widths.map(width => layout_at(tab, width))
  for stroke in strokes_on(sheet) {
    make(tab, stroke)
    for index, width in widths {
      expect (stroke, width, layout_at(tab, width)) == (stroke, width, blank[index])
    }
  }
}

test "tapping one spot on Wait or Undo again and again does only that, at the page's end too" {
  set_time_limit(180s)
  (width, height) = each((360, 1000), (412, 915), (1280, 600))
  tab = open_phone("/?kitchen=1", width, height)
  tab.scroll_by(css("html"), 0.0, 2000.0)
  start = board(tab)
  tap_in_place(tab, "Wait", 20)
  expect text_of(tab, ".route") == "Red decoy 18/18" and board(tab) == start
  tap_in_place(tab, "Undo", 20)
  expect text_of(tab, ".route") == "Red decoy 0/18" and board(tab) == start
  expect tab.is_visible("5 decoys left")
}

fn is_on_screen(box: BoundingBox, height: Int) -> Bool {
  box.y > -1.0 and box.y + box.height < F64(height) + 1.0
}

// The verdict sticks to the foot of the screen, over a card that has only just come into view.
fn is_behind_verdict(tab: BrowserTab, box: BoundingBox) -> Bool {
  tab.count(css(".verdict")) > 0 and tab.bounding_box(css(".verdict")).overlaps(box)
}

// Swipes up or down at the left of the screen, until the whole target shows.
fn swipe_to(tab: BrowserTab, target: Str, height: Int) {
  (low, high) = (Spot { x: 30.0, y: 200.0 }, Spot { x: 30.0, y: 120.0 })
  for _ in 0..30 {
    box = tab.bounding_box(target)
    if is_on_screen(box, height) and not is_behind_verdict(tab, box) { return }
    touch(tab, if box.y < 0.0 { high } else { low })
    slide(tab, if box.y < 0.0 { low } else { high })
    tab.finger_up()
  }

  panic("swipes didn't reach {target}")
}

fn swipe_and_tap(tab: BrowserTab, target: Str, height: Int) {
  swipe_to(tab, target, height)
  tap_spot(tab, middle(tab.bounding_box(target)))
}

test "a phone that's held sideways shows the whole board, and is played by taps and swipes" {
  set_time_limit(180s)
  tab = open_phone("/?kitchen=1", 667, 375)
  swipe_and_tap(tab, css("[role=tab] b", text: "New rehearsal"), 375)
  expect is_on_screen(board(tab), 375)
  tap_squares(tab, "h7 h6 h5")
  swipe_to(tab, "Release the decoy", 375)
  expect route_of(tab, "red_decoy") == "h7 h6 h5"
  swipe_and_tap(tab, "Release the decoy", 375)
  wait(6s)
  swipe_and_tap(tab, "Wide", 375)
  expect cards(tab) == "Wide" and tab.is_visible("4 decoys left")
  expect text_of(tab, "#suspects") == "32 of 1,024 cats still fit"
}

test "sideways, a cook's kitchen shows the whole board too, and swipes reach Undo" {
  set_time_limit(120s)
  tab = open_phone("/?kitchen=1000", 740, 360)
  swipe_and_tap(tab, css("[role=tab] b", text: "The real mouse"), 360)
  expect is_on_screen(board(tab), 360)
  tap_squares(tab, "b3 c3")
  swipe_and_tap(tab, "Undo", 360)
  expect route_of(tab, "real_mouse") == "a3 b3"
}

// The middle of a strip of the screen that's 44 px across and clear of the board.
fn room_to_swipe(box: BoundingBox, height: Int) -> Spot? {
  if box.x >= 44.0 { return Spot { x: box.x / 2.0, y: F64(height) / 2.0 } }
  if box.y >= 44.0 { return Spot { x: middle(box).x, y: box.y - 22.0 } }
  below = box.y + box.height
  if F64(height) - below >= 44.0 { Spot { x: middle(box).x, y: below + 22.0 } } else { none }
}

test "on any screen, the whole board shows, with room for a swipe that scrolls and draws nothing" {
  set_time_limit(300s)
  tab = open_phone(each("/?kitchen=1", "/?kitchen=1000"), 320, 700)
  for width in [320, 400, 480, 568, 667, 780, 932, 1024] {
    for height in [280, 360, 430, 600] {
      tab.resize(width, height)
      tap_act(
        tab,
        if tab.is_visible("Risk the mouse") { "New rehearsal" } else { "The real mouse" },
      )
      before = board(tab)
      expect is_on_screen(before, height)
      spot = room_to_swipe(before, height) else panic("no room at {width} by {height}")

      // It swipes the way that there's more of the page to see.
      page = tab.bounding_box(css("html"))
      is_at_end = page.y + page.height < F64(height) + 1.0
      touch(tab, spot)
      slide(tab, Spot { ..spot, y: spot.y + if is_at_end { 21.0 } else { -21.0 } })
      tab.finger_up()
      expect board(tab).y != before.y and tab.is_disabled("Undo")
    }
  }
}

// A browser sends a tap's click a moment after the finger lifts, to whatever is at that spot by
// then.
test "a tab stays under the finger until its click has come" {
  set_time_limit(120s)
  tab = open_phone("/?kitchen=1000", 740, 360)
  target = css("[role=tab] b", text: "The real mouse")
  swipe_to(tab, target, 360)
  before = tab.bounding_box(target)
  tab.fire_event(target, "pointerup")
  wait(100ms)
  expect tab.bounding_box(target) == before
  tap_spot(tab, middle(before))
  expect tab.is_visible("Risk the mouse") and tab.is_focused(css("#board"))
}
