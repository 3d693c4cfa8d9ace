// A game as a code of letters and digits, for a link to carry to another browser. Like a save, it
// has only the player's moves. Here's one with two rehearsals and a real run:
//
//     34144 Rh7uu Ra3rrrrVi6uu Mh7ulllurdl Z, and then a checksum of eight digits
//
// The model has a digit for each habit, which is 0 if no card is chosen. R begins a rehearsal, M
// the real mouse's run, and V the violet decoy's route in either. A route is its hole, and then a
// letter for each move.
import crc
import ./deal { Deal, Number }
import ./diary { Entry }
import ./game { Game }
import ./grid { all_squares }
import ./route { Move, Route, all_moves }
import ./sketch { Choice, Habit, Sketch }

// Why a link can't be used.
pub table Flaw     | reason: Str {
  damaged          | "it was cut short or changed"
  ends_otherwise   | "this kitchen's game is already over in this browser"
  lacks_rehearsals | "it would undo rehearsals that this browser already has"
}

// What a link that can be used would cost the player, who has to say yes to that first. A finished
// game's link names no cards, since which of them differ would give away its model.
pub type Loss = whole_game | cards(List<Choice>)

// The checksum covers the kitchen's number too, since the same moves may be legal in another.
pub fn code_of(number: Number, game: Game) -> Text {
  // That leaves room for the kitchen's address within a link's 200 characters, even when every
  // decoy has gone.
  claim result.size <= 170 - 21 * game.decoys_left() <= 170

  var code = write_sketch(game.sketch)
  for done, run in game.rehearsals {
    // A decoy takes a capital, its hole and up to 18 moves.
    invariant code.size <= 5 + 21 * game.rehearsals[..done].sum(it => it.routes.size)

    code.add("R{write_run(run.routes)}")
  }

  if game.performance is some(run) { code.add("M{write_run(run.routes)}") }
  "{code}Z{crc.crc32(0, "{number} {code}").hex(8)}"
}

fn write_sketch(sketch: Sketch) -> Text {
  claim result.size == 5

  var digits = ""
  for done, habit in Habit.all {
    invariant digits.size == done

    position = habit.choices().find_where(choice => sketch.choice(habit) == choice)
    digits.add(if position is some(index) { "{index + 1}" } else { "0" })
  }

  digits
}

fn write_run(routes: [Route]) -> Text {
  claim if 1 <= routes.size <= 2
      and every route in routes { route.hole.is_in_room() and route.moves.size <= 18 } {
    result.size < 21 * routes.size
  }

  routes.map(route => write_route(route)).join("V")
}

fn write_route(route: Route) -> Text {
  claim if route.hole.is_in_room() { result.size == 2 + route.moves.size }

  var letters = route.hole.name()
  for move in route.moves { letters.push(letter_of(move)) }
  letters
}

table letter_of(move: Move) -> u8 {
  :step(:north) => 'u'
  :step(:east)  => 'r'
  :step(:south) => 'd'
  :step(:west)  => 'l'
  :wait         => 'w'
}

// Swaps a game for the one in a code, model and all, unless that would give back a decoy or the
// mouse. If the player would lose by it and hasn't said yes, it fails with the Loss.
pub fn take_up(edit game: Game, number: Number, code: Str, take deal: Deal, has_yes: Bool) {
  claim if fails { identical(game, old game) } else { code_of(number, game) == code }

  // No link loses a rehearsal, gives back a decoy, or changes a game whose mouse has gone.
  claim game.rehearsals.starts_with(old game.rehearsals)
  claim if old game.terms() == old deal.terms { game.decoys_left() <= old game.decoys_left() }
  claim if old game.is_over() { game == old game }

  // Without the player's yes, no link ends a game, or changes or clears a card that's chosen.
  claim has_yes or game.is_over() == old game.is_over()
  claim has_yes or game.sketch.keeps(old game.sketch)

  // It asks only about a link that can be used and would cost something, and never after a yes.
  claim if fails Loss(loss) {
    not has_yes
      and not game.is_over()
      and game_of(number, code, old deal) is some(offered)
      and offered.rehearsals.starts_with(game.rehearsals)
      and if offered.is_over() {
        loss == :whole_game
      } else {
        not offered.sketch.keeps(game.sketch)
      }
  }

  brought = game_of(number, code, deal) else fail Flaw.damaged
  if game.is_over() and brought != game { fail Flaw.ends_otherwise }
  if not brought.rehearsals.starts_with(game.rehearsals) { fail Flaw.lacks_rehearsals }
  if not has_yes {
    if brought.is_over() and not game.is_over() { fail Loss.whole_game }
    cards = game.sketch.cards_missing_from(brought.sketch)
    if not cards.is_empty() { fail Loss.cards(cards) }
  }

  game = brought
}

// Makes a code's moves again, and returns none unless they give a game that has that very code. So
// one comparison catches a wrong checksum, a stray letter and a move that the rules refuse.
fn game_of(number: Number, code: Str, take deal: Deal) -> Game? {
  game = (try read_entry(code)).resume(deal)
  if code_of(number, game) == code and not game.rehearsals.is_empty() { game } else { none }
}

fn read_entry(code: [u8]) -> Entry? {
  (rehearsed, performed) = code.cut('Z').0.cut('M')
  (model, runs) = rehearsed.cut('R')
  var entry = Entry { sketch: try read_sketch(model) }
  for run in (try runs).split('R') { entry.rehearsals.push(try read_run(run)) }
  if performed is some(run) { entry.performance = try read_run(run) }
  entry
}

fn read_sketch(digits: [u8]) -> Sketch? {
  var sketch = Sketch {}
  for index, habit in Habit.all {
    digit = try (try digits.get(index)).to_digit(10)
    if digit > 0 { sketch.choose(try habit.choices().get(digit - 1)) }
  }

  sketch
}

fn read_run(letters: [u8]) -> List<Route>? {
  var routes = List<Route>()
  for part in letters.split('V') { routes.push(try read_route(part)) }
  routes
}

fn read_route(letters: [u8]) -> Route? {
  hole = try all_squares.first_where(square => letters.starts_with(square.name()))
  var route = Route { hole }
  for letter in letters[2..] {
    route.moves.push(try all_moves.first_where(move => letter_of(move) == letter))
  }

  route
}
