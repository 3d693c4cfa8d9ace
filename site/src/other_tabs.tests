// Two tabs' moves add up to one game, even if one tab sleeps through the other's saves.
import json
import test_tabs { BrowserTab, open_blank_tab }
import ./player { open_act, save_of }
import ./rules/deal
import ./rules/diary { Diary, Entry }
import ./rules/game { Game }
import ./rules/helpers { route_from }
import ./rules/playing { copy_the_cat }

with test_tabs

type Move = choose | rehearse | risk_mouse

// In kitchen 1, no cat notices a decoy that goes up from a3.
fn make_in_game(edit game: Game, move: Move) {
  routes = [route_from("a3", "^")]
  match move {
    :choose => game.choose(:hearing(:keen))
    :rehearse => game.rehearse(routes) catch _ { return }
    :risk_mouse => game.risk_mouse(routes) catch _ { return }
  }
}

fn make_on_page(tab: BrowserTab, move: Move) {
  if move == :choose { return tab.click("Keen") }
  open_act(tab, if move == :rehearse { "New rehearsal" } else { "The real mouse" })
  tab.press("up")
  if move == :rehearse { return tab.click("Release the decoy") }
  tab.click("Risk the mouse")
  tab.click("Send the mouse")
}

// It has one rehearsal and a true model, so any move can be made.
fn ready_game() -> Game {
  dealt = deal.deal(1)
  var game = Game(copy dealt)
  make_in_game(edit game, :rehearse)
  copy_the_cat(edit game, dealt.cat)
  game
}

fn json_of(game: Game) -> Text {
  json.encode(Diary { entries: Map.of([game], it => (1, Entry.of(it))) })
}

test "a move is made on top of the moves that the tab has missed" {
  set_time_limit(180s)
  (missed, times, move) = (each(Move.all), each(1, 4), each(Move.all))
  var game = ready_game()
  tab = open_blank_tab()
  tab.store(:local, "belling-the-cat", json_of(game))
  tab.visit("/")

  for _ in 0..times { make_in_game(edit game, missed) }
  tab.store(:local, "belling-the-cat", json_of(game), is_heard: false)
  make_in_game(edit game, move)
  make_on_page(tab, move)
  expect save_of(tab) == json_of(game)
}
