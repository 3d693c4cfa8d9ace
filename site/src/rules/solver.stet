// Searches for a plan that bells a cat whose habits are known. A plan is the routes of the real
// run: the mouse's, and then any decoy's.
//
// One search serves both sets of kitchens. The terms say how many steps it has, and how many routes
// it steers. That's both of them for the cook, who makes the decoy part of the puzzle. Elsewhere a
// lone mouse will do, so a spare decoy only runs what the player has drawn for it.
import ./habits { Habits }
import ./kitchen { Kitchen }
import ./mouse { Fate }
import ./route { Move, Route }
import ./scene { Scene }
import ./terms { Terms }

// How the run ends for the mouse that has the first route.
pub fn fate_of_first(kitchen: Kitchen, habits: Habits, routes: [Route], terms: Terms) -> Fate {
  require not routes.is_empty()

  scenes = scene.play(kitchen, habits, routes)
  scenes[terms.last_step(scenes.size - 1)].frame.mice[0].fate
}

// A plan that bells her as soon as any does, with no more mice than the terms call for.
pub fn shortest_plan(kitchen: Kitchen, habits: Habits, terms: Terms) -> List<Route>? {
  blanks = kitchen.layout.holes.map(hole => Route { hole })
  starts: List<List<Route>> = match terms {
    :ordinary => blanks.map(mouse => [mouse])
    :cooks => blanks.flat_map(mouse => blanks.map(decoy => [mouse, decoy]))
  }

  search(kitchen, habits, starts, terms)
}

// The same, among the plans that begin as these routes do.
pub fn finish_plan(kitchen: Kitchen, habits: Habits, start: [Route], terms: Terms) -> List<Route>? {
  search(kitchen, habits, [start], terms)
}

// A plan so far, and the scene that it leads to by the turn that the search has got to.
data Lead { routes: List<Route>, scene: Scene }

// A breadth-first search. It takes up each scene only the first time that it's reached, since the
// cat would only do the same again. So the order of holes and moves decides between equally short
// plans, and recipes.txt has the ones that this order finds.
fn search(kitchen: Kitchen, habits: Habits, starts: [List<Route>], terms: Terms) -> List<Route>? {
  drawn_turns = starts.flat_map(routes => routes.map(route => route.moves.size)).max() else 0
  var leads = starts.map(routes => Lead { routes, scene: scene.opening(kitchen, routes) })
  var reached = Set<(Scene, Int)>()
  for turn in 0..terms.max_steps {
    var later = List<Lead>()
    for lead in leads {
      for moves in lead.choices(kitchen, terms, turn) {
        next = lead.scene.after(kitchen, habits, moves)
        if next.frame.mice[0].fate == :at_collar { return lead.routes_with(moves, terms, turn) }
        if not has_hope(kitchen, next, terms.max_steps - turn - 1) { continue }

        // While there are drawn moves still to make, the turn matters as much as the scene.
        if not reached.add((next, min(turn, drawn_turns))) { continue }
        later.push(Lead { routes: lead.routes_with(moves, terms, turn), scene: next })
      }
    }

    leads = later
  }

  none
}

// The mouse has to get behind her with a step to spare. Until then, the two of them can close the
// gap by two squares a step at most.
fn has_hope(kitchen: Kitchen, scene: Scene, steps_left: Int) -> Bool {
  mouse = scene.frame.mice[0]
  gap = kitchen.walk(mouse.at, scene.frame.cat.at) else return false
  mouse.is_loose() and gap < 2 * steps_left
}

// Each way that the mice could move on this turn, as a move for each of them.
fn Lead.choices(self, kitchen: Kitchen, terms: Terms, turn: Int) -> List<List<Move>> {
  mouse_moves = @moves_of(0, kitchen, terms, turn)
  if @routes.size == 1 { return mouse_moves.map(move => [move]) }
  decoy_moves = @moves_of(1, kitchen, terms, turn)
  mouse_moves.flat_map(first => decoy_moves.map(second => [first, second]))
}

fn Lead.moves_of(self, index: Int, kitchen: Kitchen, terms: Terms, turn: Int) -> List<Move> {
  if @routes[index].moves.get(turn) is some(drawn) { return [drawn] }
  mouse = @scene.frame.mice[index]
  is_spare = index >= terms.min_mice
  if is_spare or not mouse.is_loose() { return [:wait] }
  route.all_moves.filter(move => kitchen.is_open(move.from(mouse.at)))
}

// Adds this turn's moves to the routes that are steered, unless they're drawn already.
fn Lead.routes_with(self, moves: [Move], terms: Terms, turn: Int) -> List<Route> {
  var routes = @routes
  for index in 0..terms.min_mice {
    if routes[index].moves.size == turn { routes[index].moves.push(moves[index]) }
  }

  routes
}
