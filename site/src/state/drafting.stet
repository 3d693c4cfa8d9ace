// The routes that are being drawn, their saving, and how to take back a change to them.
import json { Json }
import storage
import extra/undo { History }
import ../rules/cast { Role }
import ../rules/draft { Draft, Snag }
import ../rules/forecast { Forecast }
import ../rules/grid { Square }
import ../rules/route { Move, Route }
import ../rules/terms { Terms }
import ./session

// The routes that were last drawn, by the kitchen's number. They're kept apart from the diary,
// since two tabs share one game but each draws for itself.
data Drawings { decoys: Map<Int, List<Route>> = Map(), real_mouse: Map<Int, List<Route>> = Map() }
Drawings is Json

live saved = storage.slot("belling-the-cat-drawings", Drawings {})

// The decoys' paths are drawn on one board, and the real run's routes on another.
pub type Board = decoys | real_mouse

// What's drawn on one board, and its Undo steps.
data Sheet { draft: Draft, history: History<Draft> }

var sheets = load_sheets()
var showing = Board.decoys

// Why the last change was refused.
pub var snag: Snag? = none

pub live is_real = @showing == :real_mouse
pub live draft = @sheets[Int(@showing)].draft
pub live can_undo = @sheets[Int(@showing)].history.can_undo()

// The board shows the moment at which the active route ends.
pub live steps = @draft.route().moves.size

pub live forecast =
  session.model.map(model => Forecast(session.kitchen, model, @draft.routes, @steps))

// A decoy that's kept back for the mouse isn't counted, here or among those that are left.
pub live decoys_needed = @draft.routes.size - (if @is_real { session.terms.min_mice } else { 0 })

pub fn role(index: Int) -> Role { cast.role(index, @is_real) }

pub fn turn_to(board: Board) {
  @snag = none
  @showing = board
}

// A sheet for each board, in their order.
fn load_sheets() -> List<Sheet> { Board.all.map(board => new_sheet(load(board))) }

fn new_sheet(take draft: Draft) -> Sheet { Sheet { draft, history: History<Draft>.new() } }

fn load(board: Board) -> Draft {
  terms: Terms = if board == :real_mouse { session.terms } else { :ordinary }
  routes = @saved.value.on_board(board).get(session.number) else []
  Draft.of(session.kitchen, routes, terms: terms) else Draft(session.kitchen, terms: terms)
}

fn Drawings.on_board(self, board: Board) -> edit Map<Int, List<Route>> {
  if board == :real_mouse { @real_mouse } else { @decoys }
}

fn save() {
  (number, board, routes) = (session.number, @showing, @draft.routes)
  @saved.change(it => { it.on_board(board)[number] = copy routes })
}

// Wipes the board that's showing, and its Undo steps.
pub fn reset() {
  @sheets[Int(@showing)] = new_sheet(Draft(session.kitchen, terms: @draft.terms))
  @snag = none
  save()
}

// Takes up both drafts of a kitchen that has just been entered.
pub fn resume() {
  @sheets = load_sheets()
  @snag = none
}

fn change(make_change: fn(edit Draft) fails Snag) {
  @snag = none
  edit sheet = @sheets[Int(@showing)]
  sheet.history.change(edit sheet.draft, make_change) catch snag {
    @snag = snag
    return
  }

  save()
}

pub fn walk_to(square: Square) { change(it => it.walk_to(session.kitchen, square)) }

pub fn add_move(move: Move) { change(it => it.add_move(session.kitchen, move)) }

pub fn start_at(hole: Square) { change(it => it.start_at(hole)) }

pub fn clear() { start_at(@draft.route().hole) }

pub fn try_next_hole() {
  start_at(draft.hole_after(session.kitchen, @draft.route().hole))
}

pub fn add_second() { change(it => it.add_second(session.kitchen)) }

pub fn remove_second() { change(it => it.remove_second()) }

pub fn select(index: Int) {
  @snag = none
  @sheets[Int(@showing)].draft.select(index)
}

pub fn undo() {
  @snag = none
  edit sheet = @sheets[Int(@showing)]
  if sheet.history.undo(edit sheet.draft) { save() }
}
