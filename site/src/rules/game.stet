// One kitchen's game, from the first decoy to the real mouse.
import ./deal { Deal }
import ./kitchen { Kitchen }
import ./mouse { Fate }
import ./rehearsal { Rehearsal }
import ./route { Route }
import ./scene
import ./sketch { Choice, Sketch }
import ./solver
import ./terms { Terms }
import ./laws

pub const decoy_count = 5

pub type Refusal = game_over | too_few_decoys | bad_route | no_rehearsal | no_model | wrong_model

// The deal is private, and only `answer` gives out her habits.
pub type Game {
  deal: Deal,
  pub readonly rehearsals: List<Rehearsal> = [],
  pub readonly sketch: Sketch = Sketch {},
  // The real thing. The mouse has the first route, and any decoy has the second. It's the
  // whole run, as if no cook came, and `outcome` and the reel stop where the terms say.
  pub readonly performance: Rehearsal? = none,
}
  // No more than five decoys are ever let go.
  claim decoys_in(@rehearsals) + escorts_in(@performance, @deal.terms) <= 5
  // In a cook's kitchen, rehearsals never use the last one, and it goes with the mouse.
  claim if @deal.terms == :cooks { decoys_in(@rehearsals) <= 4 }
  claim every run in @rehearsals { can_run(@deal.kitchen, run.routes) }
  claim if @performance is some(run) { @deal.terms.allow(@deal.kitchen, run.routes) }
  // Every replay is of the one hidden cat, so a model that has her habits is never marked wrong.
  claim every run in @rehearsals { run.is_explained_by(@deal.kitchen, @deal.cat) }
  claim if @performance is some(run) { run.is_explained_by(@deal.kitchen, @deal.cat) }
  // In every replay, everyone keeps to the floor, and each mouse meets just the fate that's due.
  claim every run in @rehearsals { laws.is_fair_film(@deal.kitchen, run.frames) }
  claim if @performance is some(run) { laws.is_fair_film(@deal.kitchen, run.frames) }
  // The real mouse is only risked on a model that matches every rehearsal.
  claim if @performance is not none {
    not @rehearsals.is_empty() and is_matched(@deal.kitchen, @rehearsals, @sketch)
  }

spec fn is_matched(kitchen: Kitchen, rehearsals: [Rehearsal], sketch: Sketch) -> Bool {
  model = sketch.model() else return false
  every run in rehearsals { run.is_explained_by(kitchen, model) }
}

fn decoys_in(rehearsals: [Rehearsal]) -> Int { rehearsals.sum(run => run.routes.size) }

// The decoys that went with the mouse, or that are kept back until it goes.
fn escorts_in(performance: Rehearsal?, terms: Terms) -> Int {
  if performance is some(run) { run.routes.size - 1 } else { terms.decoys_kept_back() }
}

pub fn Game.new(take deal: Deal) -> Game { Game { deal } }

pub fn Game.kitchen(self) -> read Kitchen { @deal.kitchen }

pub fn Game.terms(self) -> Terms { @deal.terms }

pub fn Game.is_over(self) -> Bool { @performance is not none }

// One that's kept back for the mouse doesn't count.
pub fn Game.decoys_left(self) -> Int {
  claim result >= 0 and decoys_in(@rehearsals) + escorts_in(@performance, @deal.terms) + result == 5

  decoy_count - decoys_in(@rehearsals) - escorts_in(@performance, @deal.terms)
}

// Her habits and a safe plan.
pub fn Game.answer(self) -> read Deal? {
  claim (result is none) == (@performance is none)

  if @is_over() { @deal } else { none }
}

// What became of the real mouse, which is still loose if its route ran out or the cook came in.
// It's none until then.
pub fn Game.outcome(self) -> Fate? {
  // What happens on step 6 counts for the cook, and nothing later does.
  claim if @performance is some(run) {
    last = if @deal.terms == :cooks { min(6, run.frames.size - 1) } else { run.frames.size - 1 }
    result == run.frames[last].mice.first()?.fate
  }

  run = try @performance
  (try run.frames[@deal.terms.last_step(run.frames.size - 1)].mice.first()).fate
}

// Changes one habit of the model, unless the game is over.
pub fn Game.choose(edit self, choice: Choice) {
  claim identical(self, Game { ..old self, sketch: @sketch })
  claim if @performance is none {
    @sketch.follows(old @sketch, choice)
  } else {
    @sketch == old @sketch
  }

  if not @is_over() { @sketch.choose(choice) }
}

// Lets one or two decoys go.
pub fn Game.rehearse(edit self, take routes: List<Route>) {
  claim succeeds
    == (old @performance is none
      and can_run(@deal.kitchen, routes)
      and decoys_in(old @rehearsals) + routes.size <= if @deal.terms == :cooks { 4 } else { 5 })
  claim if fails { identical(self, old self) }
  claim identical(self, Game { ..old self, rehearsals: @rehearsals })
  claim if succeeds { @rehearsals == old @rehearsals + [record(@deal, routes)] }

  if @is_over() { fail Refusal.game_over }
  if not can_run(@deal.kitchen, routes) { fail Refusal.bad_route }
  if routes.size > @decoys_left() { fail Refusal.too_few_decoys }
  @rehearsals.push(record(@deal, routes))
}

// Why the real mouse can't go yet, or none if it can.
pub fn Game.objection(self) -> Refusal? {
  claim (result is none)
    == (@performance is none
      and not @rehearsals.is_empty()
      and is_matched(@deal.kitchen, @rehearsals, @sketch))

  // A player who has found her true habits is never turned away.
  claim if @sketch.model() == @deal.cat { result != :wrong_model }

  if @is_over() { return :game_over }
  if @rehearsals.is_empty() { return :no_rehearsal }
  model = @sketch.model() else return :no_model
  if rehearsal.fits(@deal.kitchen, @rehearsals, model) { none } else { :wrong_model }
}

// Sends the real mouse along the first route, and a decoy along any second.
pub fn Game.risk_mouse(edit self, take routes: List<Route>) {
  claim succeeds
    == ((old self).objection() is none
      and @deal.terms.allow(@deal.kitchen, routes)
      and decoys_in(@rehearsals) + routes.size - 1 <= 5)

  // There's only one real mouse.
  claim if old @performance is not none { fails }
  claim if fails { identical(self, old self) }
  claim if succeeds {
    identical(self, Game { ..old self, performance: record(@deal, routes) })
  }

  // The ending is the real mouse's fate, just as a true model forecasts it, and never a decoy's.
  claim if succeeds {
    @outcome() == solver.fate_of_first(@deal.kitchen, @deal.cat, routes, @deal.terms)
  }

  // The dealer's plan really does win, and no rehearsing leaves a player without the decoy for it.
  claim if (old self).objection() is none and routes == @deal.safe_plan {
    succeeds and @outcome() == :at_collar
  }

  if @objection() is some(refusal) { fail refusal }
  if not @deal.terms.allow(@deal.kitchen, routes) { fail Refusal.bad_route }
  if routes.size - @deal.terms.min_mice > @decoys_left() { fail Refusal.too_few_decoys }
  @performance = record(@deal, routes)
}

// A rehearsal is on ordinary terms in every kitchen.
fn can_run(kitchen: Kitchen, routes: [Route]) -> Bool { Terms.ordinary.allow(kitchen, routes) }

fn record(deal: Deal, routes: [Route]) -> Rehearsal {
  claim if can_run(deal.kitchen, routes) { laws.is_fair_film(deal.kitchen, result.frames) }

  Rehearsal(deal.kitchen, deal.cat, routes)
}

// Whether two games are still on, and the player has seen and done the same in both. Their cats,
// and so their safe plans, may differ in any way.
spec fn look_alike(one: Game, other: Game) -> Bool {
  one.performance is none
    and other.performance is none
    and one.deal.kitchen == other.deal.kitchen
    and one.deal.terms == other.deal.terms
    and one.rehearsals == other.rehearsals
    and one.sketch == other.sketch
}

// Nothing that can be asked of a game tells one such cat from the other. A new question belongs in
// this list.
pub proof fn questions_keep_her_secret(one: Game, other: Game) {
  require look_alike(one, other)
  claim one.kitchen() == other.kitchen()
  claim one.terms() == other.terms()
  claim one.is_over() == other.is_over()
  claim one.decoys_left() == other.decoys_left()
  claim one.answer() is none and other.answer() is none
  claim one.outcome() == other.outcome()
  claim one.objection() == other.objection()
}

// All that a player can do to a game.
pub type Action = choose(Choice) | rehearse(List<Route>) | risk_mouse(List<Route>)

fn Game.refusal_of(edit self, action: Action) -> Refusal? {
  match action {
    :choose(choice) => @choose(choice)
    :rehearse(routes) => @rehearse(routes) catch refusal { return refusal }
    :risk_mouse(routes) => @risk_mouse(routes) catch refusal { return refusal }
  }

  none
}

// Nor does anything that can be done to it. Both games refuse in the same words, and they go on
// looking alike until a new replay differs or the real mouse goes. Only the prover uses this.
pub fn actions_keep_her_secret(edit one: Game, edit other: Game, action: Action) -> Bool {
  proved require look_alike(one, other)
  claim result
  claim look_alike(one, other)
    or (action is :rehearse(_) and one.rehearsals.last()?.frames != other.rehearsals.last()?.frames)
    or (action is :risk_mouse(_) and one.is_over() and other.is_over())

  one.refusal_of(action) == other.refusal_of(action)
}
