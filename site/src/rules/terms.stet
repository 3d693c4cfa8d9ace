// The terms on which mice are let go. The cook's are for the real run in one of her kitchens, and
// every other run is ordinary.
import ./kitchen { Kitchen }
import ./route { Route }

// The cook comes in after this step.
pub const cook_steps = 6

// How many mice, of either kind, can be on the floor at once.
const max_mice = 2

pub table Terms | max_steps: Int  | min_mice: Int | noun: Str {
  ordinary      | route.max_steps | 1             | "route"
  cooks         | cook_steps      | 2             | "plan"
}

// Whether mice could be sent along these routes.
pub fn Terms.allow(self, kitchen: Kitchen, routes: [Route]) -> Bool {
  spec are_legal = every route in routes { route.is_legal(kitchen) }
  claim if self == :ordinary { result == (are_legal and 1 <= routes.size <= 2) }
  claim if self == :cooks {
    result == (are_legal and routes.size == 2 and every route in routes { route.moves.size <= 6 })
  }

  @min_mice <= routes.size <= max_mice
    and routes.all(route => route.is_legal(kitchen) and route.moves.size <= @max_steps)
}

// The last step that counts, of a run that would go on for this many if it were left alone.
pub fn Terms.last_step(self, steps: Int) -> Int {
  claim result == if self == :cooks and steps > 6 { 6 } else { steps }

  if self == :cooks { min(steps, cook_steps) } else { steps }
}

// How many decoys have to go with the real mouse, and so can't be rehearsed.
pub fn Terms.decoys_kept_back(self) -> Int { @min_mice - 1 }
