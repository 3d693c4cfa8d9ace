// The game that's being played, and the diary in which every kitchen's game is kept.
import router
import storage
import ../rules/deal { Number }
import ../rules/diary { Diary, Entry }
import ../rules/game { Game, Refusal }
import ../rules/link { Flaw }
import ../rules/reel { Reel }
import ../rules/rehearsal
import ../rules/route { Route }
import ../rules/sketch { Choice }
import ./dealer

live saved = storage.slot("belling-the-cat", Diary {}, on.outside_change: catch_up())

pub var number: Number = number_in_address() else @saved.value.last_visited()
pub var game: Game = resume(@number)

// How often another tab has moved this game on.
pub var interruptions = 0

pub live cats_belled = @saved.value.entries.count((_, entry) => entry.is_belled)
pub live next_ordinary_kitchen = @saved.value.first_unfinished(:ordinary)
pub live next_cooks_kitchen = @saved.value.first_unfinished(:cooks)
pub live kitchen = @game.kitchen()
pub live terms = @game.terms()
pub live model = @game.sketch.model()
live rehearsals = @game.rehearsals

// The cats that fit every rehearsal so far.
pub live suspects = rehearsal.suspects(@kitchen, @rehearsals)

// The model's first wrong step in each rehearsal. It's empty until there's a model.
pub live wrong_steps: List<Int?> = if @model is some(model) {
  @rehearsals.map(run => run.first_wrong_step(@kitchen, model))
} else {
  []
}

pub live performance = @game.performance.map(run => Reel.of(run, @kitchen, @model).for_real(@terms))

pub fn number_in_address() -> Number? { Number.of(try (try router.query("kitchen")).to_int()) }

// A game link is a kitchen's plain address, and then this. It has so short a name that a link which
// is cut off partway through is still known for one.
pub fn code_in_address() -> Text? { router.query("g") }

pub fn link_query() -> Text { "?kitchen={@number}&g={link.code_of(@number, @game)}" }

fn resume(number: Number) -> Game {
  @saved.value.entry(number).resume(dealer.deal_kitchen(number))
}

pub fn enter(number: Number) {
  @number = number
  @game = resume(number)
  note_visit()
}

pub fn note_visit() {
  current = @number
  @saved.read_again()
  if @saved.value.last_visited() != current { @saved.change(it => it.visit(current)) }
}

fn catch_up() {
  if @saved.value.entry(@number) == Entry.of(@game) { return }
  @game = resume(@number)
  @interruptions += 1
}

// Makes a move and saves it, or returns false if the rules refuse.
fn play(make_move: fn(edit Game) fails Refusal) -> Bool {
  // A tab that was frozen may have missed another's moves. If so, this runs `catch_up`.
  @saved.read_again()
  make_move(edit @game) catch _ { return false }
  save()
  true
}

fn save() {
  (current, entry) = (@number, Entry.of(@game))
  @saved.change(it => it.keep(current, copy entry))
}

pub fn rehearse(routes: [Route]) -> Bool { play(it => it.rehearse(routes)) }

pub fn risk_mouse(routes: [Route]) -> Bool { play(it => it.risk_mouse(routes)) }

pub fn choose(choice: Choice) { _ = play(it => it.choose(choice)) }

// Takes up a link's game in this kitchen, and saves it.
pub fn take_up(code: Str, has_yes: Bool) {
  // An address that names no kitchen opens the last one, which a link has no business with.
  if number_in_address() != @number { fail Flaw.damaged }
  @saved.read_again()
  link.take_up(edit @game, @number, code, dealer.deal_kitchen(@number), has_yes)
  save()
}
