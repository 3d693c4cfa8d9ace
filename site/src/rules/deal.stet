// Deals a kitchen and its cat. A kitchen's number decides both.
import ./habits { Habits }
import ./kitchen { Kitchen }
import ./layout
import ./recipes
import ./rehearsal { Rehearsal }
import ./route { Route }
import ./scene
import ./solver
import ./terms { Terms }
import ./laws

// The cook's kitchens follow the ordinary ones.
pub const last_ordinary = 999
pub const last_number = 1029

pub type Number = Int where 1 <= it <= last_number
pub type OrdinaryNumber = Int where 1 <= it <= last_ordinary

pub fn terms_of(number: Number) -> Terms {
  if number <= last_ordinary { :ordinary } else { :cooks }
}

// The first and last of the kitchens that have these terms.
pub fn numbers(terms: Terms) -> (Number, Number) {
  if terms == :cooks { (last_ordinary + 1, last_number) } else { (1, last_ordinary) }
}

// The next kitchen of the same set, which wraps round.
pub fn another(number: Number) -> Number {
  claim result == if number == 999 { 1 } else if number == 1029 { 1000 } else { number + 1 }

  (first, last) = numbers(terms_of(number))
  if number == last { first } else { number + 1 }
}

// A recipe or a search only proposes a plan. It's played out here before a kitchen is dealt.
pub type Deal {
  pub readonly kitchen: Kitchen,
  pub readonly cat: Habits,
  // These are the real run's.
  pub readonly terms: Terms,
  // A plan is the routes of a real run: the mouse's, and then the decoy's in a cook's kitchen.
  pub readonly safe_plan: List<Route>,
}
  claim @terms.allow(@kitchen, @safe_plan)
    and @safe_plan.size == if @terms == :cooks { 2 } else { 1 }
  claim solver.fate_of_first(@kitchen, @cat, @safe_plan, @terms) == :at_collar
  // She starts on the floor, and no mouse starts on top of her.
  claim @kitchen.layout.is_floor(@kitchen.layout.cushion.at)
  claim not @kitchen.layout.holes.has(@kitchen.layout.cushion.at)

// Only tests reach this, to seat a cat of their choice. It searches for her safe plan, where `deal`
// looks one up. Returns none if her cushion is misplaced, or no safe plan is found.
pub fn Deal.rigged(take kitchen: Kitchen, cat: Habits, terms: Terms = :ordinary) -> Deal? {
  safe_plan = try solver.shortest_plan(kitchen, cat, terms)
  checked(kitchen, cat, terms, safe_plan)
}

fn checked(take kitchen: Kitchen, cat: Habits, terms: Terms, take safe_plan: List<Route>) -> Deal? {
  cushion = kitchen.layout.cushion.at
  if not kitchen.is_open(cushion) or kitchen.layout.holes.has(cushion) { return none }
  if not terms.allow(kitchen, safe_plan) or safe_plan.size > terms.min_mice { return none }
  if solver.fate_of_first(kitchen, cat, safe_plan, terms) != :at_collar { return none }
  Deal { kitchen, cat, terms, safe_plan }
}

// The run that follows the safe plan.
pub fn Deal.demonstration(self) -> Rehearsal {
  claim result.routes == @safe_plan and result.is_explained_by(@kitchen, @cat)
  claim laws.is_fair_film(@kitchen, result.frames)

  Rehearsal(@kitchen, @cat, @safe_plan)
}

pub fn deal(number: Number) -> Deal {
  // Nothing but the number decides, so a save or a link always finds the same kitchen.
  claim never uses Random
  claim never uses Clock
  claim (result.terms == :cooks) == (number >= 1000)

  recipe = recipes.recipe(number) else panic("every kitchen has a recipe")
  kitchen = layout.furnish(recipe.seed) else panic("a recipe's furniture fits")
  checked(kitchen, recipe.cat, terms_of(number), recipe.safe_plan)
    else panic("a recipe's plan is safe")
}
