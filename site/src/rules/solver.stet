// Searches for a way to the collar of a cat whose habits are known.
import ./habits { Habits }
import ./kitchen { Kitchen }
import ./mouse { Fate }
import ./route { Route }
import ./scene { Scene }

// How the run ends for the mouse that has the first route.
pub fn fate_of_first(kitchen: Kitchen, habits: Habits, routes: [Route]) -> Fate {
  require not routes.is_empty()

  scenes = scene.play(kitchen, habits, routes)
  scenes[scenes.size - 1].frame.mice[0].fate
}

// A route so far, and the scene that it leads to.
data Lead { route: Route, scene: Scene }

pub fn shortest_route(kitchen: Kitchen, habits: Habits) -> Route? {
  search(kitchen, habits, kitchen.plan.holes.map(hole => Route { hole }), [])
}

// The shortest route that begins as `start` does, while the decoys run theirs.
pub fn finish_route(kitchen: Kitchen, habits: Habits, start: Route, decoys: [Route]) -> Route? {
  search(kitchen, habits, [start], decoys)
}

// A breadth-first search from routes of one length. It takes up each scene only the first time
// that it's reached, since the cat would only do the same again.
fn search(kitchen: Kitchen, habits: Habits, starts: [Route], decoys: [Route]) -> Route? {
  decoy_turns = decoys.map(decoy => decoy.moves.size).max() else 0
  var leads = Deque<Lead>(), reached = Set<(Scene, Int)>()
  for start in starts { leads.push_back(follow(kitchen, habits, start, decoys)) }

  while leads.pop_front() is some(lead) {
    mouse = lead.scene.frame.mice[0]
    turn = lead.route.moves.size
    if mouse.fate == :at_collar { return lead.route }
    if mouse.fate == :caught or turn >= route.max_steps { continue }
    for move in route.all_moves {
      if not kitchen.is_open(move.from(mouse.at)) { continue }
      next = lead.scene.after(kitchen, habits, [move] + decoys.map(decoy => decoy.move_on(turn)))

      // While a decoy still has moves to make, the turn matters as much as the scene.
      if not reached.add((next, min(turn, decoy_turns))) { continue }
      leads.push_back(Lead {
        route: Route { ..lead.route, moves: lead.route.moves + [move] },
        scene: next,
      })
    }
  }

  none
}

fn follow(kitchen: Kitchen, habits: Habits, start: Route, decoys: [Route]) -> Lead {
  scenes = scene.play(kitchen, habits, [start] + decoys)
  Lead { route: start, scene: scenes[min(start.moves.size, scenes.size - 1)] }
}
