// Playing by touch, where the page has to keep still under a finger and leave it room to scroll.
import test_tabs { BoundingBox, BrowserTab, css, open_blank_tab }
import ./player { text_of }
import ./rules/grid { Square }
import ./rules/helpers
import ./views/geometry

with test_tabs

fn open_phone(address: Str, width: Int, height: Int) -> BrowserTab {
  tab = open_blank_tab()
  tab.add_touch_screen()
  tab.resize(width, height)
  tab.visit(address)
  tab
}

// A point on the glass, which stays where it is however the page moves.
data Spot { x: F64, y: F64 }

fn middle(box: BoundingBox) -> Spot {
  Spot { x: box.x + box.width / 2.0, y: box.y + box.height / 2.0 }
}

fn board(tab: BrowserTab) -> BoundingBox { tab.bounding_box(css("#board")) }

fn spot_of(tab: BrowserTab, square: Str) -> Spot {
  middle(tab.bounding_boxes(css("#board .tile"))[helpers.at(square).index()])
}

fn touch(tab: BrowserTab, spot: Spot) {
  page = tab.bounding_box(css("html"))
  tab.finger_down(css("html"), spot.x - page.x, spot.y - page.y)
}

fn slide(tab: BrowserTab, spot: Spot) {
  page = tab.bounding_box(css("html"))
  tab.finger_move(css("html"), spot.x - page.x, spot.y - page.y)
}

fn tap_act(tab: BrowserTab, title: Str) { tab.tap(css("[role=tab] b", text: title)) }

// A route as its squares, such as "a3 b3".
fn route_of(tab: BrowserTab, role: Str) -> Text {
  points = tab.attribute(css(".trail[data-role={role}] polyline"), "points") else ""
  points.split(' ').list().map(point => square_at(point).name()).join(" ")
}

fn square_at(point: Str) -> Square {
  grid.all_squares.first_where(it => point == "{geometry.center_x(it)},{geometry.center_y(it)}")
    else panic("a route goes through the middles of squares")
}

test "a level drag in a cook's kitchen draws a level route" {
  set_time_limit(120s)
  tab = open_phone("/?kitchen=1000", 375, 667)
  tap_act(tab, "The real mouse")
  start = board(tab)
  spots = ["b3", "c3", "d3", "e3", "f3", "g3"].map(square => spot_of(tab, square))
  touch(tab, spot_of(tab, "a3"))
  for spot in spots {
    slide(tab, spot)
    expect board(tab) == start
  }

  tab.finger_up()
  expect route_of(tab, "real_mouse") == "a3 b3 c3 d3 e3 f3 g3"
  expect not text_of(tab, "#advice").contains("That's too far")
}
