// Deals a kitchen and its cat. A kitchen's number decides both.
import random
import ./habits { Habits, all_cats }
import ./kitchen { Kitchen }
import ./layout
import ./rehearsal { Rehearsal }
import ./route { Route }
import ./scene
import ./solver
import ./laws

pub const last_number = 999

pub type Number = Int where 1 <= it <= last_number

// If a shorter route would do, or one that suits more of the cats, a player could win by luck.
const min_steps = 7
const max_cats_fooled = 100

// The cat is drawn first, so that each is about as likely as another. A few are too sharp or too
// slow to make a good game anywhere, so after this many kitchens another is drawn.
const kitchens_per_cat = 60

// The search only proposes a route. It's played out here before a kitchen is dealt.
pub type Deal {
  pub readonly kitchen: Kitchen,
  pub readonly cat: Habits,
  pub readonly safe_route: Route,
}
  claim @safe_route.is_legal(@kitchen)
  claim solver.fate_of_first(@kitchen, @cat, [@safe_route]) == :at_collar
  // She starts on the floor, and no mouse starts on top of her.
  claim @kitchen.plan.is_floor(@kitchen.plan.cushion.at)
  claim not @kitchen.plan.holes.has(@kitchen.plan.cushion.at)

// Returns none if her cushion is misplaced, or no safe route is found.
pub fn Deal.of(take kitchen: Kitchen, cat: Habits) -> Deal? {
  cushion = kitchen.plan.cushion.at
  if not kitchen.is_open(cushion) or kitchen.plan.holes.has(cushion) { return none }
  safe_route = try solver.shortest_route(kitchen, cat)
  if not safe_route.is_legal(kitchen) { return none }
  if solver.fate_of_first(kitchen, cat, [safe_route]) != :at_collar { return none }
  Deal { kitchen, cat, safe_route }
}

// The run in which a mouse takes the safe route.
pub fn Deal.demonstration(self) -> Rehearsal {
  claim result.routes == [@safe_route] and result.is_explained_by(@kitchen, @cat)
  claim laws.is_fair_film(@kitchen, result.frames)

  Rehearsal(@kitchen, @cat, [@safe_route])
}

pub fn deal(number: Number) -> Deal {
  // Nothing but the number decides, so a save or a link always finds the same kitchen.
  claim never uses Random
  claim never uses Clock

  var rng = random.new(number)
  loop {
    cat = all_cats[rng.below(all_cats.size)]
    for _ in 0..kitchens_per_cat {
      kitchen = layout.furnish(rng.below(1 << 32)) else continue
      dealt = Deal.of(kitchen, cat) else continue
      if dealt.needs_rehearsing() { return dealt }
    }
  }
}

fn Deal.needs_rehearsing(self) -> Bool {
  @safe_route.moves.size >= min_steps and @cats_fooled() <= max_cats_fooled
}

// How many cats the safe route would bell. Preference plays no part with one mouse, so one cat
// stands for all who differ only in that.
fn Deal.cats_fooled(self) -> Int {
  routes = [@safe_route]
  fooled = all_cats.count(
    cat => cat.preference == :nearest and solver.fate_of_first(@kitchen, cat, routes) == :at_collar
  )
  fooled * habits.Preference.all.size
}
