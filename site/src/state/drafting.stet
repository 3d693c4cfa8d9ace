// The routes that are being drawn, their saving, and how to take back a change to them.
import json { Json }
import storage
import extra/undo { History }
import ../rules/cast { Role }
import ../rules/draft { Draft, Snag }
import ../rules/forecast { Forecast }
import ../rules/grid { Square }
import ../rules/route { Move, Route }
import ../rules/terms { Terms }
import ./session

// The routes that were last drawn, by the kitchen's number. They're kept apart from the diary,
// since two tabs share one game but each draws for itself.
data Drawings { decoys: Map<Int, List<Route>> = Map(), real_mouse: Map<Int, List<Route>> = Map() }
Drawings is Json

live saved = storage.slot("belling-the-cat-drawings", Drawings {})

pub var draft = load(false)
var history = History<Draft>.new()

// The real mouse's route is kept apart from the decoys' paths. Whichever isn't showing is set
// aside.
pub var is_real = false
var set_aside = (load(true), History<Draft>.new())

// Why the last change was refused.
pub var snag: Snag? = none

pub live can_undo = @history.can_undo()

// The board shows the moment at which the active route ends.
pub live steps = @draft.route().moves.size

pub live forecast =
  session.model.map(model => Forecast(session.kitchen, model, @draft.routes, @steps))

// A decoy that's kept back for the mouse isn't counted, here or among those that are left.
pub live decoys_needed = @draft.routes.size - (if @is_real { session.terms.min_mice } else { 0 })

pub fn role(index: Int) -> Role { cast.role(index, @is_real) }

pub fn turn_to(is_real: Bool) {
  @snag = none
  if is_real == @is_real { return }
  @is_real = is_real
  (@draft, @history) = replace(edit @set_aside, (@draft, @history))
}

fn load(is_real: Bool) -> Draft {
  kitchens = if is_real { @saved.value.real_mouse } else { @saved.value.decoys }
  terms: Terms = if is_real { session.terms } else { :ordinary }
  routes = kitchens.get(session.number) else []
  Draft.of(session.kitchen, routes, terms: terms) else Draft(session.kitchen, terms: terms)
}

fn save() {
  (number, is_mouse, routes) = (session.number, @is_real, @draft.routes)
  @saved.change(it => {
    edit kitchens = if is_mouse { it.real_mouse } else { it.decoys }
    kitchens[number] = copy routes
  })
}

pub fn reset() {
  @draft = Draft(session.kitchen, terms: @draft.terms)
  @history.clear()
  @snag = none
  save()
}

// Takes up both drafts of a kitchen that has just been entered.
pub fn resume() {
  @draft = load(@is_real)
  @history.clear()
  @set_aside = (load(not @is_real), History<Draft>.new())
  @snag = none
}

fn change(make_change: fn(edit Draft) fails Snag) {
  @snag = none
  @history.change(edit @draft, make_change) catch snag {
    @snag = snag
    return
  }

  save()
}

pub fn walk_to(square: Square) { change(it => it.walk_to(session.kitchen, square)) }

pub fn add_move(move: Move) { change(it => it.add_move(session.kitchen, move)) }

pub fn start_at(hole: Square) { change(it => it.start_at(hole)) }

pub fn clear() { start_at(@draft.route().hole) }

pub fn try_next_hole() {
  start_at(draft.hole_after(session.kitchen, @draft.route().hole))
}

pub fn add_second() { change(it => it.add_second(session.kitchen)) }

pub fn remove_second() { change(it => it.remove_second()) }

pub fn select(index: Int) {
  @snag = none
  @draft.select(index)
}

pub fn undo() {
  @snag = none
  if @history.undo(edit @draft) { save() }
}
