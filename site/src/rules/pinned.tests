// Saved games and shared links name a kitchen by its number alone, and a saved game is rebuilt by
// running its routes again. So neither a deal nor what its cat does may ever change. If a
// fingerprint here differs, games that are under way would change too.
import fnv
import random
import ./deal { Deal, Number }
import ./grid { Pose, Square }
import ./kitchen { Area, Kitchen }
import ./route { Route }
import ./scene { Frame }

fn area_in_words(area: Area) -> Text { "{area.corner.name()} {area.width}x{area.height}" }

fn pose_in_words(pose: Pose) -> Text { "{pose.at.name()} {pose.facing.name}" }

fn squares_in_words(squares: [Square]) -> Text { squares.map(square => square.name()).join(" ") }

fn deal_in_words(dealt: Deal) -> Text {
  (layout, cat) = (dealt.kitchen.layout, dealt.cat)
  [
    layout.pieces.map(piece => "{piece.kind.name} {area_in_words(piece.area)}").join(", "),
    layout.rugs.map(rug => area_in_words(rug)).join(", "),
    squares_in_words(layout.creaky_boards),
    squares_in_words(layout.holes),
    pose_in_words(layout.cushion),
    "{cat.sight.name} {cat.hearing.name} {cat.memory.name} {cat.turning.name} {cat.preference.name}",
    squares_in_words(dealt.safe_plan[0].squares()),
  ].join("; ")
}

fn frame_in_words(frame: Frame) -> Text {
  mice = frame.mice.map(mouse => "{mouse.at.name()} {mouse.fate.name}").join(" ")
  "{pose_in_words(frame.cat)} {frame.is_alert} {mice}"
}

// A route of random moves. It doesn't use Draft, whose ways round furniture are free to change.
fn stagger(kitchen: Kitchen, hole: Square, edit rng: random.Rng) -> Route {
  var walked = Route { hole }, square = hole
  for _ in 0..18 {
    moves = route.all_moves.filter(move => kitchen.is_open(move.from(square)))
    move = moves[rng.below(moves.size)]
    walked.moves.push(move)
    square = move.from(square)
  }

  walked
}

// The deal, and how its cat answers a decoy from each hole that goes along with the safe route.
fn kitchen_in_words(number: Number) -> Text {
  dealt = deal.deal(number)
  var rng = random.new(number), words = deal_in_words(dealt)
  for hole in dealt.kitchen.layout.holes {
    routes = [dealt.safe_plan[0], stagger(dealt.kitchen, hole, edit rng)]
    for frame in scene.film(dealt.kitchen, dealt.cat, routes) {
      words.add("\n{frame_in_words(frame)}")
    }
  }

  words
}

const batch_size = 37

// Batch 0 is kitchens 1 to 37.
fn fingerprint(batch: Int) -> u32 {
  kitchens = List.filled_by(batch_size, i => kitchen_in_words(batch * batch_size + i + 1))
  fnv.hash_32(kitchens.join("\n"))
}

const fingerprints: List<u32> = [
  0x89d13d06, 0x211f9f04, 0x98c1cc7e, 0x2fe02cc0, 0xd97c1d88, 0xa3d62eec, 0x461bb971,
  0x7369e403, 0x388637f5, 0x1e5f868e, 0x65fa1bdc, 0x7a7df56f, 0x85499a5b, 0xc723b3db,
  0x56437ded, 0xb958cc1d, 0x330a133c, 0x2acbb4a5, 0x368b8c7c, 0x3e3f7d68, 0xff96d1c8,
  0x94e97515, 0x18b01d08, 0xaef4da58, 0xdca8158f, 0x2f9a3b82, 0x4a4f9f62,
]

expect fingerprints.size * batch_size == deal.last_ordinary

test "all 999 kitchens and their cats stay as they were first dealt" {
  set_time_limit(300s)
  batch = each(0..fingerprints.size)
  expect fingerprint(batch) == fingerprints[batch]
}

test "the cook's 30 kitchens and their cats stay as they were first dealt" {
  kitchens = List.filled_by(30, i => kitchen_in_words(1000 + i))
  expect fnv.hash_32(kitchens.join("\n")) == 0x090cbc49
}
