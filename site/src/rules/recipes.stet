// Every deal, worked out ahead, since searching for one held the page up for seconds.
//
// A line of recipes.txt has a kitchen's number, the seed of its layout, its cat's place in
// `all_cats`, and the routes of a shortest safe plan. A route is a hole and then ^ > v <, with a
// dot for a wait. Kitchens and cats were drawn at random, and deal.tests says what they had to
// pass.
import ./grid { Direction, Square }
import ./habits { Habits, all_cats }
import ./route { Move, Route }

const book: Str = embed "recipes.txt"

// It's only a proposal. The dealer checks it.
pub data Recipe { seed: Int, cat: Habits, safe_plan: List<Route> }

pub fn recipe(number: Int) -> Recipe? {
  line = try book.lines().first_where(line => line.starts_with("{number} "))
  words = line.split(' ').list()
  [_, seed, cat, ..] = words else return none
  var safe_plan = List<Route>()
  for word in words[3..] { safe_plan.push(try read_route(word)) }

  Recipe { seed: try seed.to_int(), cat: try all_cats.get(try cat.to_int()), safe_plan }
}

fn read_route(word: Str) -> Route? {
  var route = Route { hole: Square { column: Int(word[0]) - 'a', row: Int(word[1]) - '1' } }
  for mark in word.bytes[2..] { route.moves.push(try read_move(mark)) }
  route
}

fn read_move(mark: u8) -> Move? {
  if mark == '.' { :wait } else { :step(Direction.all[try "^>v<".find(mark)]) }
}
