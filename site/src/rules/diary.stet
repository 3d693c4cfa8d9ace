// What's kept between visits. It has only the player's moves, and a game is rebuilt by making them
// again, so nothing that's saved can get round the rules.
import json { Json }
import ./deal { Deal, Number, OrdinaryNumber }
import ./game { Game }
import ./route { Route }
import ./sketch { Sketch }
import ./terms { Terms }

// A tab that was opened before there were cook's kitchens can't read a diary whose `last_kitchen`
// is one of them, and would save over every game in it. So a visit to one has a field of its own.
pub data Diary {
  last_kitchen: OrdinaryNumber = 1,
  last_cooks_kitchen: Number? = none,
  entries: Map<Int, Entry> = Map(),
}

pub Diary is Json

pub data Entry {
  rehearsals: List<List<Route>> = [],
  sketch: Sketch = Sketch {},
  performance: List<Route>? = none,
  // This is only for the tally, which would otherwise have to deal every kitchen again.
  is_belled: Bool = false,
}

pub fn Diary.entry(self, kitchen: Number) -> Entry { @entries.get(kitchen) else Entry {} }

pub fn Diary.last_visited(self) -> Number { @last_cooks_kitchen else @last_kitchen }

pub fn Diary.visit(edit self, kitchen: Number) {
  claim @last_visited() == kitchen and identical(@entries, old @entries)

  @last_cooks_kitchen = if deal.terms_of(kitchen) == :cooks { kitchen } else { none }
  if OrdinaryNumber.of(kitchen) is some(ordinary) { @last_kitchen = ordinary }
}

// Saves one kitchen's game, and leaves every other as it was.
pub fn Diary.keep(edit self, kitchen: Number, take entry: Entry) {
  claim @entry(kitchen) == old entry and @last_visited() == kitchen
  claim every other: Int {
    other == kitchen or @entries.get(other) == (old @entries).get(other)
  }

  @visit(kitchen)
  @entries[kitchen] = entry
}

fn Diary.is_finished(self, kitchen: Int) -> Bool { @entries.get(kitchen)?.performance is not none }

// The first kitchen of a set that's neither won nor lost, or else its very first.
pub fn Diary.first_unfinished(self, terms: Terms) -> Number {
  spec low = if terms == :cooks { 1000 } else { 1 }
  spec high = if terms == :cooks { 1029 } else { 999 }
  claim low <= result <= high and every earlier in low..result { @is_finished(earlier) }
  claim if @is_finished(result) {
    result == low and every other in low..=high { @is_finished(other) }
  }

  (first, last) = deal.numbers(terms)
  for number in first..=last {
    if not @is_finished(number) { return number }
  }

  first
}

pub fn Entry.of(game: Game) -> Entry {
  Entry {
    rehearsals: game.rehearsals.map(run => run.routes),
    sketch: game.sketch,
    performance: game.performance?.routes,
    is_belled: game.outcome() == :at_collar,
  }
}

// A move that the rules refuse can only have been written by hand, and is left out.
pub fn Entry.resume(self, take deal: Deal) -> Game {
  var game = Game(deal)
  for routes in @rehearsals {
    game.rehearse(copy routes) catch _ { continue }
  }

  for habit in sketch.Habit.all {
    if @sketch.choice(habit) is some(choice) { game.choose(choice) }
  }

  if @performance is some(routes) {
    game.risk_mouse(routes) catch _ { return game }
  }

  game
}
