// The question that a link asks before it costs the player anything.
import test_tabs { BrowserTab, css, open_tab }
import ./player { cards, choose, marks, rehearse, save_of, text_of }
import ./sample_links { behind, full, lost, more, older, won }

with test_tabs

const yes = "Open the link"
const no = "Keep my game"

fn is_asking(tab: BrowserTab) -> Bool { tab.count(css("dialog")) > 0 }

test "a finished game's link asks first, and shows nothing of that game until a yes" {
  tab = open_tab(lost)
  expect is_asking(tab) and tab.count(css(".ending, .timeline, .hers, #tally")) == 0
  asked = tab.screen()
  tab.click(no)
  for _ in 0..2 {
    expect tab.address() == "/?kitchen=1" and not is_asking(tab)
    expect marks(tab) == "5 decoys left | Not ready" and cards(tab) == ""
    tab.reload()
  }

  tab.visit(won)
  expect tab.screen() == asked and tab.count(css("#tally")) == 0
  tab.click(yes)
  for _ in 0..2 {
    expect text_of(tab, "#tally, .ending h2") == "1 cat belled | The cat is belled!"
    expect tab.address() == "/?kitchen=1" and not is_asking(tab)
    tab.visit(won)
  }
}

test "an older link asks before it clears any cards" {
  tab = open_tab(older)
  expect not is_asking(tab) and cards(tab) == "Wide"
  choose(tab, ["One ear", "Blank", "Swerve", "Fickle"])
  tab.visit(older)
  expect is_asking(tab)
  expect tab.has_text(css("dialog"), "You'd lose these cards: One ear, Blank, Swerve, Fickle.")
  tab.click(no)
  expect cards(tab) == "Wide | One ear | Blank | Swerve | Fickle"
  expect marks(tab) == "✓ Matches | 4 decoys left | Ready"
  tab.visit(older)
  tab.click(yes)
  expect cards(tab) == "Wide" and not is_asking(tab)
}

test "a link that only adds asks nothing, and nor does one that's refused" {
  tab = open_tab(older)
  for address in [full, more, older] {
    expect not is_asking(tab) and not tab.is_visible(behind)
    tab.visit(address)
  }

  expect not is_asking(tab) and tab.is_visible(behind)
  expect marks(tab) == "✓ Matches | ✓ Matches | 2 decoys left | Ready"
  expect text_of(tab, "#suspects") == "24 of 1,024 cats still fit"
}

test "a yes gives back no decoy that another tab spent while the question was open" {
  set_time_limit(120s)
  first = open_tab(full)
  first.visit(lost)
  second = open_tab("/?kitchen=1")
  rehearse(second, "a3 b3")
  first.click(yes)
  expect first.is_visible(behind) and not is_asking(first)
  for tab in [first, second] {
    expect marks(tab) == "✓ Matches | ✓ Matches | 3 decoys left | Ready"
    expect tab.count(css(".ending")) == 0
  }
}

// A game that this browser has, as a link that makes it and then some cards that are chosen.
table Here  | address: Str  | chosen: List<Text> {
  unbegun   | "/?kitchen=1" | []
  guessing  | "/?kitchen=1" | ["Keen"]
  wide_only | older         | []
  whole     | full          | []
  spinning  | full          | ["Spin"]
  further   | more          | ["Spin"]
  over      | lost          | []
}

type Response = opens | asks | refuses

// To the links older, full, more, lost and won.
table responses(here: Here) -> List<Response> {
  :unbegun   => [:opens, :opens, :opens, :asks, :asks]
  :guessing  => [:asks, :asks, :asks, :asks, :asks]
  :wide_only => [:opens, :opens, :opens, :asks, :asks]
  :whole     => [:asks, :opens, :opens, :asks, :asks]
  :spinning  => [:asks, :asks, :asks, :asks, :asks]
  :further   => [:refuses, :refuses, :asks, :refuses, :refuses]
  :over      => [:refuses, :refuses, :refuses, :opens, :refuses]
}

fn open_agreeing(address: Str, browser: Str = "tab") -> BrowserTab {
  tab = open_tab(address, browser: browser)
  if is_asking(tab) { tab.click(yes) }
  tab
}

// The game, as it's shown and as it's saved.
fn game_in(tab: BrowserTab) -> (Text, Text?) { (text_of(tab, "[role=tab], aside"), save_of(tab)) }

test "a link asks just when something would be lost, and only a yes changes the game" {
  set_time_limit(120s)
  (here, index) = (each(Here.all), each(0..5))
  (address, response) = ([older, full, more, lost, won][index], responses(here)[index])
  tab = open_agreeing(here.address)
  for title in here.chosen { tab.click(title) }
  before = game_in(tab)
  tab.visit(address)
  expect is_asking(tab) == (response == :asks)
  if response == :asks {
    for way_out in ["no", "escape", "reload"] {
      expect game_in(tab) == before
      match way_out {
        "no" => tab.click(no)
        "escape" => tab.press("escape")
        else => tab.reload()
      }

      expect not is_asking(tab) and tab.address() == "/?kitchen=1" and game_in(tab) == before
      tab.visit(address)
    }

    tab.click(yes)
  }

  expect not is_asking(tab) and tab.address() == "/?kitchen=1"
  expect (tab.count(css(".toast")) == 1) == (response == :refuses)
  expect game_in(tab)
    == if response == :refuses { before } else { game_in(open_agreeing(address, browser: "new")) }
}

test "a question names only the cards that would go, and none for a finished game's link" {
  tab = open_tab(full)
  tab.visit(lost)
  asked = text_of(tab, "dialog")
  expect asked.contains("End your game in kitchen 1?") and asked.contains("any cards")
  tab.click(no)
  tab.click("Spin")
  tab.visit(each(lost, won))
  expect text_of(tab, "dialog") == asked
  tab.visit(full)
  expect tab.has_text(css("dialog"), "You'd lose this card: Spin.")
}

// The first tab may have slept through what the second did.
test "whatever another tab does while the question is open, no answer takes back a move" {
  set_time_limit(120s)
  (address, meanwhile) = (each(older, won), each(more, lost))
  (is_heard, answer) = (each(true, false), each(yes, no))
  second = open_agreeing(meanwhile, browser: "second")
  first = open_tab(full)
  first.visit(address)
  first.store(:local, "belling-the-cat", save_of(second), is_heard: is_heard)
  first.click(answer)
  expect not is_asking(first) and save_of(first) == save_of(second)
  if answer == yes {
    expect first.has_text(css(".toast"), "This link can't be used")
    expect marks(first) == marks(second)
  }
}

test "a yes takes the link up though another tab has changed a card, and asks nothing more" {
  first = open_tab(full)
  first.visit(older)
  second = open_tab("/?kitchen=1")
  second.click("Stare")
  first.click(yes)
  expect not is_asking(first) and cards(first) == "Wide" and cards(second) == "Wide"
}

test "neither Enter nor Back says yes" {
  tab = open_tab("/?kitchen=2")
  tab.visit(lost)
  expect is_asking(tab)
  if each(true, false) { tab.press("enter") } else { tab.back() }
  expect not is_asking(tab)
  tab.visit("/?kitchen=1")
  expect marks(tab) == "5 decoys left | Not ready"
}

test "How to play says when a link asks" {
  tab = open_tab("/")
  tab.click("How to play")
  expect tab.has_text(css("dialog"), "A link asks first if it would end a game")
  expect tab.has_text(css("dialog"), "or if it would change or clear a card that you've chosen.")
}
