// Help for a player who's stuck. It's worked out from what the player already has, and is never
// given the real cat.
import ./draft { Draft }
import ./grid { Square }
import ./habits { Habits }
import ./kitchen { Kitchen }
import ./route { Move }
import ./sketch { Habit, Sketch }
import ./solver
import ./terms { Terms }

// A habit to change, on the shortest way from this sketch to a cat who fits the rehearsals.
pub fn habit_to_rethink(sketch: Sketch, suspects: [Habits]) -> Habit? {
  closest = try suspects.min_by(cat => sketch.differences(cat).size)
  sketch.differences(closest).first()
}

// The habits about which the cats that still fit disagree.
pub fn open_habits(suspects: [Habits]) -> List<Habit> {
  sketch = Sketch.of(suspects.first() else return [])
  Habit.all.filter(
    habit => suspects.any(cat => Sketch.of(cat).choice(habit) != sketch.choice(habit))
  )
}

pub type Tip = next(Move) | arrived | start_again(hole: Square) | unbellable

// How to go on with the real mouse's route, if the model is right.
pub fn route_tip(kitchen: Kitchen, model: Habits, draft: Draft) -> Tip {
  (start, decoys) = (draft.routes[0], draft.routes[1..])
  if solver.finish_route(kitchen, model, start, decoys) is some(route) {
    return :next(route.moves.get(start.moves.size) else return :arrived)
  }

  route = solver.shortest_route(kitchen, model) else return :unbellable
  :start_again(route.hole)
}

pub type PlanTip =
  | next(index: Int, move: Move)
  | arrived
  | start_again(mouse: Square, decoy: Square)
  | unbellable

// How to go on with both routes in a cook's kitchen, if the model is right.
pub fn plan_tip(kitchen: Kitchen, model: Habits, draft: Draft) -> PlanTip {
  drawn = draft.routes
  if Terms.cooks.allow(kitchen, drawn)
      and solver.fate_of_first(kitchen, model, drawn, :cooks) == :at_collar {
    return :arrived
  }

  if solver.finish_plan(kitchen, model, drawn) is some(plan) {
    index = if drawn[1].moves.size < drawn[0].moves.size { 1 } else { 0 }
    return :next(index, plan[index].moves[drawn[index].moves.size])
  }

  plan = solver.shortest_plan(kitchen, model) else return :unbellable
  :start_again(plan[0].hole, plan[1].hole)
}
