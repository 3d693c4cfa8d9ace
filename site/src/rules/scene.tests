import ./habits { Preference }
import ./helpers { draw_kitchen, plain_cat, route_from }
import ./mouse { Fate }

fn room() -> Kitchen {
  draw_kitchen("""
    .........
    .........
    .........
    .!..^....
    .........
    .........
    !........
    """)
}

// Her square and heading after each turn, with a ! when she's alert.
fn chase(habits: Habits, routes: [Route]) -> Text {
  film(room(), habits, routes)[1..]
    .map(frame => {
      alert = if frame.is_alert { "!" } else { "" }
      "{frame.cat.at.name()}{Char("^>v<"[Int(frame.cat.facing)])}{alert}"
    })
    .join(" ")
}

fn fates(habits: Habits, routes: [Route]) -> List<Fate> {
  last = film(room(), habits, routes).last() else panic("a film is never empty")
  last.mice.map(mouse => mouse.fate)
}

test "she ignores a mouse that she can't see or hear" {
  expect chase(plain_cat, [route_from("i7", "<")]) == "e4^ e4^ e4^ e4^ e4^"
}

test "the mouse moves first, so she answers on the same turn, and the run ends with the catch" {
  routes = [route_from("d1", ">")]
  expect chase(plain_cat, routes) == "e3^! e2^! e1^!"
  expect fates(plain_cat, routes) == [:caught]
}

test "each way of turning answers a creak on her left differently" {
  routes = [route_from("b5", "^v")]
  cat = Habits { ..plain_cat, memory: :dogged }
  expect chase(Habits { ..cat, turning: :left }, routes) == "e4<! d4< c4< b4< b4< b4<"
  expect chase(Habits { ..cat, turning: :right }, routes) == "e4>! e4v e4< d4< c4< b4<"
  expect chase(Habits { ..cat, turning: :spin }, routes) == "e4<! d4< c4< b4< b4< b4<"
  expect chase(Habits { ..cat, turning: :swerve }, routes) == "d4<! c4< b4< b4< b4< b4<"
}

test "each way of turning answers a step behind her differently" {
  routes = [route_from("d7", ">>")]
  cat = Habits { ..plain_cat, hearing: :keen }
  expect chase(Habits { ..cat, turning: :left }, routes).starts_with("e4<! e4v! ")
  expect chase(Habits { ..cat, turning: :right }, routes).starts_with("e4>! f4>! ")
  expect chase(Habits { ..cat, turning: :spin }, routes).starts_with("e4v! e5v! ")
  expect chase(Habits { ..cat, turning: :swerve }, routes).starts_with("e4>! f4>! ")
}

test "each memory does its own thing once the mouse is lost" {
  routes = [route_from("d1", ">>")]
  expect chase(plain_cat, routes) == "e3^! e3^ e3^ e3^ e3^ e3^"
  expect chase(Habits { ..plain_cat, memory: :homebody }, routes) == "e3^! e3v e4v e4^ e4^ e4^"

  far = [route_from("a6", "v^")]
  expect chase(Habits { ..plain_cat, memory: :brief }, far) == "e4<! d4< c4< c4< c4< c4<"
  expect chase(Habits { ..plain_cat, memory: :dogged }, far) == "e4<! d4< c4< b4< a4< a4v"
}

test "a homebody comes back, and turns in her own way to face as she began" {
  routes = [route_from("d1", ">>.")]
  cat = Habits { ..plain_cat, memory: :homebody }
  expect chase(Habits { ..cat, turning: :left }, routes) == "e3^! e3< e3v e4v e4> e4^ e4^"
  expect chase(Habits { ..cat, turning: :right }, routes) == "e3^! e3> e3v e4v e4< e4^ e4^"
  expect chase(Habits { ..cat, turning: :swerve }, routes) == "e3^! e3> e4v e4< e4^ e4^ e4^"
}

// The mouse that she goes for on the second turn, when she first notices both.
fn quarry(preference: Preference, routes: [Route]) -> Int? {
  scenes = play(room(), Habits { ..plain_cat, hearing: :keen, preference }, routes)
  match scenes[2].mind.reason {
    :saw(number) | :heard(number) => number
    else => none
  }
}

test "two mice tell the four preferences apart" {
  preferences = [Preference.nearest, :farthest, :loyal, :fickle]
  near_comes_late = [route_from("e7", ".^"), route_from("i4", "<^")]
  expect preferences.map(it => quarry(it, near_comes_late)) == [0, 1, 1, 0]
  far_comes_late = [route_from("b6", ".>"), route_from("h4", "<^")]
  expect preferences.map(it => quarry(it, far_comes_late)) == [1, 0, 1, 0]
}

test "of two mice that are equally far, she takes the one that she noticed first" {
  routes = [route_from("e7", ".^"), route_from("h4", "<.")]
  expect quarry(:nearest, routes) == 1 and quarry(:farthest, routes) == 1
}

test "if she notices both at once, the second mouse counts as the later" {
  routes = [route_from("e7", ".^"), route_from("h4", ".<")]
  expect [Preference.nearest, :farthest, :loyal, :fickle].map(it => quarry(it, routes))
    == [0, 0, 0, 1]
}

test "her collar is reached from behind, and any other side is fatal" {
  expect fates(plain_cat, [route_from("e6", "^^")]) == [:at_collar]
  expect fates(plain_cat, [route_from("g4", "<<")]) == [:caught]
  expect fates(plain_cat, [route_from("e3", "v")]) == [:caught]
}

test "a touch on her collar costs her that turn, and no more" {
  routes = [route_from("e5", "^"), route_from("d2", ">")]
  expect chase(plain_cat, routes) == "e4^ e3^! e2^!"
  expect fates(plain_cat, routes) == [:at_collar, :caught]
}

test "she takes the shortest way round furniture" {
  kitchen = draw_kitchen(">#!\n.#.")
  frames = film(kitchen, Habits { ..plain_cat, memory: :dogged, turning: :swerve }, [
    route_from("d1", "<>"),
  ])
  expect frames[1..].map(frame => frame.cat.at.name()).join(" ") == "a2 a3 b3 c3 c2 c1"
}
