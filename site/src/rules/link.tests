import ./helpers { route_from }
import ./playing { Step, take_step }

// Kitchen 1, won after two rehearsals. Its checksum was worked out with zlib. Links that have been
// sent have to go on opening, so this mustn't change.
const won_code = "34144Rh7uuRa3rrrrVi6uuMh7ulllurdlZaef76462"

fn won_game() -> Game {
  Entry {
    rehearsals: [[route_from("h7", "^^")], [route_from("a3", ">>>>"), route_from("i6", "^^")]],
    sketch: Sketch.of(deal.deal(1).cat),
    performance: [route_from("h7", "^<<<^>v<")],
  }.resume(deal.deal(1))
}

fn read_in(number: Number, code: Str) -> Game? { game_of(number, code, deal.deal(number)) }

test "a won game has the code that it has always had, and comes back from it" {
  expect won_game().outcome() == :at_collar
  expect code_of(1, won_game()) == won_code and read_in(1, won_code) == won_game()
}

test "whatever is played in any kitchen, its code gives it back" (
  drawn: Number,
  steps: List<Step>,
) {
  number = each(drawn, Number(1000 + drawn % 30))
  dealt = deal.deal(number)
  var game = Game(copy dealt)
  for step in steps {
    take_step(edit game, dealt, step) catch _ { continue }
    if game.rehearsals.is_empty() { continue }
    code = code_of(number, game)
    expect code.bytes.all(byte => byte is '0'..='9' | 'a'..='z' | 'A'..='Z')
    expect game_of(number, code, copy dealt) == game
  }
}

test "a code that's cut short anywhere, or has any one character changed or left out, is refused" {
  dealt = deal.deal(1)
  for at in 0..won_code.size {
    (before, after) = (won_code[..at], won_code[at + 1..])
    expect game_of(1, before, copy dealt) is none
    for other in ["", "0", "1", "4", "9", "a", "h", "u", "w", "R", "V", "M", "Z", " ", "é"] {
      changed = "{before}{other}{after}"
      expect changed == won_code or game_of(1, changed, copy dealt) is none
    }
  }
}

fn with_checksum(number: Number, moves: Str) -> Text {
  "{moves}Z{crc.crc32(0, "{number} {moves}").hex(8)}"
}

test "a code suits only its own kitchen, even where another has the same floor" {
  expect read_in(1, with_checksum(1, "30000Rh7uu")) is not none
  expect read_in(1000, with_checksum(1000, "30000Rh7uu")) is not none
  expect read_in(1000, with_checksum(1, "30000Rh7uu")) is none
}

test "a right checksum doesn't get a code round the rules" {
  (number, moves) = each(
    (Number(1), "34144"),
    (1, "34144Rh7"),
    (1, "34144Rh6u"),
    (1, "34144Rh7d"),
    (1, "54144Rh7u"),
    (1, "34144Rh7uVa3uVi6u"),
    (1, "34144Rh7wwwwwwwwwwwwwwwwwww"),
    (1, "34144Ra3wRa3wRa3wRa3wRa3wRa3w"),
    (1, "34144Ra3wRa3wRa3wRa3wRa3wMa3wVa3w"),
    (1, "34144Ra3wMa3wMa3w"),
    (1, "34140Ra3wMa3w"),
    (1, "34134Rh7uuMa3w"),
    (1000, "33232Ra3wRa3wRa3wRa3wRa3w"),
    (1000, "33232Ra3wMa3w"),
    (1000, "33232Ra3wMa3wwwwwwwVa3w"),
  )
  expect read_in(number, with_checksum(number, moves)) is none
}

test "no text makes reading panic" (at: u8, junk: Text) {
  cut = min(at, won_code.size)
  code = "{won_code[..cut]}{junk}{won_code[cut..]}"
  expect (read_in(1, code) is none) == not junk.is_empty()
}

// Why the game that has the first moves won't take up the second, or none if it does.
fn flaw_of(here: Str, brought: Str) -> Flaw? {
  before = read_in(1, with_checksum(1, here)) else panic("it's a game")
  code = with_checksum(1, brought)
  var game = copy before
  take_up(edit game, 1, code, deal.deal(1), has_yes: true) catch Flaw(flaw) {
    expect game == before
    return flaw
  }

  expect code_of(1, game) == code
  none
}

test "a link may add rehearsals or the real run, and its model takes the place of the one here" {
  expect flaw_of("34134Rh7uu", "34144Rh7uuRa3w") is none
  expect flaw_of("34134Rh7uu", "34144Rh7uuMa3w") is none
  expect flaw_of("34134Rh7uu", "10000Rh7uu") is none
  expect flaw_of("34144Rh7uuMa3w", "34144Rh7uuMa3w") is none
}

test "a link can't take back a rehearsal, or put another in its place" {
  for brought in ["34144Rh7uu", "34144Rh7uuMa3w", "34144Rh7uuRa3uRa3d", "34144Rh7uuRa3wVa3w"] {
    expect flaw_of("34144Rh7uuRa3w", brought) == :lacks_rehearsals
  }
}

test "a link can't bring the mouse back, or change anything in a game that's over" {
  for brought in ["34144Rh7uu", "34144Rh7uuMh7ulllurdl", "34143Rh7uuMa3w", "34144Rh7uuRa3wMa3w"] {
    expect flaw_of("34144Rh7uuMa3w", brought) == :ends_otherwise
  }
}
