// Help for a player who's stuck. It's worked out from what the player already has, and is never
// given the real cat.
import ./draft { Draft }
import ./grid { Square }
import ./habits { Habits }
import ./kitchen { Kitchen }
import ./route { Move }
import ./sketch { Habit, Sketch }
import ./solver

// A habit to change, on the shortest way from this sketch to a cat who fits the rehearsals.
pub fn habit_to_rethink(sketch: Sketch, suspects: [Habits]) -> Habit? {
  closest = try suspects.min_by(cat => sketch.differences(cat).size)
  sketch.differences(closest).first()
}

// The habits about which the cats that still fit disagree.
pub fn open_habits(suspects: [Habits]) -> List<Habit> {
  sketch = Sketch.of(suspects.first() else return [])
  Habit.all.filter(
    habit => suspects.any(cat => Sketch.of(cat).choice(habit) != sketch.choice(habit))
  )
}

pub type Tip =
  // This move goes on the route that has this index.
  | next(index: Int, move: Move)
  | arrived
  // There's no way on from what's drawn, but there's a plan whose routes start from these holes.
  | start_again(holes: List<Square>)
  | unbellable

// How to go on with the real run's routes, if the model is right. It adds to the shorter of those
// that the terms call for, or to the mouse's in a tie, and never to a spare decoy's.
pub fn route_tip(kitchen: Kitchen, model: Habits, draft: Draft) -> Tip {
  (drawn, terms) = (draft.routes, draft.terms)
  steered = drawn[..terms.min_mice]
  if terms.allow(kitchen, steered)
      and solver.fate_of_first(kitchen, model, drawn, terms) == :at_collar {
    return :arrived
  }

  if solver.finish_plan(kitchen, model, drawn, terms) is some(plan) {
    index = if steered.size == 2 and drawn[1].moves.size < drawn[0].moves.size { 1 } else { 0 }
    return :next(index, plan[index].moves[drawn[index].moves.size])
  }

  plan = solver.shortest_plan(kitchen, model, terms) else return :unbellable
  :start_again(plan.map(route => route.hole))
}
