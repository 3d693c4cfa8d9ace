// Deals a kitchen and its cat. A kitchen's number decides both.
import ./habits { Habits }
import ./kitchen { Kitchen }
import ./layout
import ./recipes
import ./rehearsal { Rehearsal }
import ./route { Route }
import ./scene
import ./solver
import ./laws

pub const last_number = 999

pub type Number = Int where 1 <= it <= last_number

// A recipe or a search only proposes a route. It's played out here before a kitchen is dealt.
pub type Deal {
  pub readonly kitchen: Kitchen,
  pub readonly cat: Habits,
  pub readonly safe_route: Route,
}
  claim @safe_route.is_legal(@kitchen)
  claim solver.fate_of_first(@kitchen, @cat, [@safe_route], :ordinary) == :at_collar
  // She starts on the floor, and no mouse starts on top of her.
  claim @kitchen.plan.is_floor(@kitchen.plan.cushion.at)
  claim not @kitchen.plan.holes.has(@kitchen.plan.cushion.at)

// Returns none if her cushion is misplaced, or no safe route is found.
pub fn Deal.of(take kitchen: Kitchen, cat: Habits) -> Deal? {
  safe_route = try solver.shortest_route(kitchen, cat)
  checked(kitchen, cat, safe_route)
}

fn checked(take kitchen: Kitchen, cat: Habits, take safe_route: Route) -> Deal? {
  cushion = kitchen.plan.cushion.at
  if not kitchen.is_open(cushion) or kitchen.plan.holes.has(cushion) { return none }
  if not safe_route.is_legal(kitchen) { return none }
  if solver.fate_of_first(kitchen, cat, [safe_route], :ordinary) != :at_collar { return none }
  Deal { kitchen, cat, safe_route }
}

// The run in which a mouse takes the safe route.
pub fn Deal.demonstration(self) -> Rehearsal {
  claim result.routes == [@safe_route] and result.is_explained_by(@kitchen, @cat)
  claim laws.is_fair_film(@kitchen, result.frames)

  Rehearsal(@kitchen, @cat, [@safe_route])
}

pub fn deal(number: Number) -> Deal {
  // Nothing but the number decides, so a save or a link always finds the same kitchen.
  claim never uses Random
  claim never uses Clock

  recipe = recipes.recipe(number) else panic("every kitchen has a recipe")
  kitchen = layout.furnish(recipe.seed) else panic("a recipe's furniture fits")
  checked(kitchen, recipe.cat, recipe.safe_route) else panic("a recipe's route is safe")
}
