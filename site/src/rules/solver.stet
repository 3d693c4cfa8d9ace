// Searches for a way to the collar of a cat whose habits are known.
import ./habits { Habits }
import ./kitchen { Kitchen }
import ./mouse { Fate }
import ./route { Move, Route }
import ./scene { Scene }
import ./terms { Terms, cook_steps }

// How the run ends for the mouse that has the first route.
pub fn fate_of_first(kitchen: Kitchen, habits: Habits, routes: [Route], terms: Terms) -> Fate {
  require not routes.is_empty()

  scenes = scene.play(kitchen, habits, routes)
  scenes[terms.last_step(scenes.size - 1)].frame.mice[0].fate
}

// A route so far, and the scene that it leads to.
data Lead { route: Route, scene: Scene }

pub fn shortest_route(kitchen: Kitchen, habits: Habits) -> Route? {
  search(kitchen, habits, kitchen.plan.holes.map(hole => Route { hole }), [])
}

// The shortest route that begins as `start` does, while the decoys run theirs.
pub fn finish_route(kitchen: Kitchen, habits: Habits, start: Route, decoys: [Route]) -> Route? {
  search(kitchen, habits, [start], decoys)
}

// A breadth-first search from routes of one length. It takes up each scene only the first time
// that it's reached, since the cat would only do the same again.
fn search(kitchen: Kitchen, habits: Habits, starts: [Route], decoys: [Route]) -> Route? {
  decoy_turns = decoys.map(decoy => decoy.moves.size).max() else 0
  var leads = Deque<Lead>(), reached = Set<(Scene, Int)>()
  for start in starts { leads.push_back(follow(kitchen, habits, start, decoys)) }

  while leads.pop_front() is some(lead) {
    mouse = lead.scene.frame.mice[0]
    turn = lead.route.moves.size
    if mouse.fate == :at_collar { return lead.route }
    if mouse.fate == :caught or turn >= route.max_steps { continue }
    for move in route.all_moves {
      if not kitchen.is_open(move.from(mouse.at)) { continue }
      next = lead.scene.after(kitchen, habits, [move] + decoys.map(decoy => decoy.move_on(turn)))

      // While a decoy still has moves to make, the turn matters as much as the scene.
      if not reached.add((next, min(turn, decoy_turns))) { continue }
      leads.push_back(Lead {
        route: Route { ..lead.route, moves: lead.route.moves + [move] },
        scene: next,
      })
    }
  }

  none
}

fn follow(kitchen: Kitchen, habits: Habits, start: Route, decoys: [Route]) -> Lead {
  scenes = scene.play(kitchen, habits, [start] + decoys)
  Lead { route: start, scene: scenes[min(start.moves.size, scenes.size - 1)] }
}

// A mouse's route and a decoy's that bell her before the cook comes, and as soon as any do.
pub fn shortest_plan(kitchen: Kitchen, habits: Habits) -> List<Route>? {
  starts = kitchen.plan.holes.map(hole => Route { hole })
  search_plans(kitchen, habits, starts.flat_map(mouse => starts.map(decoy => [mouse, decoy])))
}

// The same, among the plans that begin as these two routes do.
pub fn finish_plan(kitchen: Kitchen, habits: Habits, start: [Route]) -> List<Route>? {
  search_plans(kitchen, habits, [start])
}

// A plan so far, and the scene that it leads to by the turn that the search has got to.
data Plot { routes: List<Route>, scene: Scene }

// A breadth-first search as above, but for both mice at once. Moves that are drawn already are
// kept.
fn search_plans(kitchen: Kitchen, habits: Habits, starts: [List<Route>]) -> List<Route>? {
  var plots = starts.map(routes => Plot { routes, scene: scene.opening(kitchen, routes) })
  for turn in 0..cook_steps {
    var later = List<Plot>(), reached = Set<Scene>()
    for plot in plots {
      for moves in plot.choices(kitchen, turn) {
        next = plot.scene.after(kitchen, habits, moves)
        if next.frame.mice[0].fate == :at_collar { return plot.routes_with(moves, turn) }
        if not has_hope(kitchen, next, cook_steps - turn - 1) or not reached.add(next) { continue }
        later.push(Plot { routes: plot.routes_with(moves, turn), scene: next })
      }
    }

    plots = later
  }

  none
}

// The mouse has to get behind her with a step to spare. Until then, the two of them can close the
// gap by two squares a step at most.
fn has_hope(kitchen: Kitchen, scene: Scene, steps_left: Int) -> Bool {
  mouse = scene.frame.mice[0]
  gap = kitchen.walk(mouse.at, scene.frame.cat.at) else return false
  mouse.is_loose() and gap < 2 * steps_left
}

// Each pair of moves that the mice could make on this turn.
fn Plot.choices(self, kitchen: Kitchen, turn: Int) -> List<List<Move>> {
  decoy_moves = @moves_of(1, kitchen, turn)
  @moves_of(0, kitchen, turn).flat_map(first => decoy_moves.map(second => [first, second]))
}

fn Plot.moves_of(self, index: Int, kitchen: Kitchen, turn: Int) -> List<Move> {
  if @routes[index].moves.get(turn) is some(drawn) { return [drawn] }
  mouse = @scene.frame.mice[index]
  if not mouse.is_loose() { return [:wait] }
  route.all_moves.filter(move => kitchen.is_open(move.from(mouse.at)))
}

fn Plot.routes_with(self, moves: [Move], turn: Int) -> List<Route> {
  var routes = @routes
  for index, move in moves {
    if routes[index].moves.size == turn { routes[index].moves.push(move) }
  }

  routes
}
