// Games that go from a laptop to a phone and back, by "Copy game link".
import test_tabs { BrowserTab, css, open_blank_tab, open_tab, wait }
import ./player { cards, choose, click_squares, marks, open_act, rehearse, send_mouse, text_of }
import ./sample_links { damaged }
import ./views/game_link { Copier }

with test_tabs

// What follows the site's own address in a link.
fn after_site(link: Str) -> Text {
  (scheme, some(rest)) = link.cut_text("://") else panic("it's a whole address")
  (host, some(query)) = rest.cut('/') else panic("it has a path")
  expect scheme.starts_with("http") and not host.is_empty()
  expect query.size < 200 and not link.has(' ')
  "/{query}"
}

fn copy_link(tab: BrowserTab) -> Text {
  tab.click("Copy game link")
  expect tab.is_visible("The game link has been copied.")
  after_site(tab.copied() else panic("it was copied"))
}

fn carry(from: BrowserTab, to: BrowserTab, needs_yes: Bool = false) {
  to.visit(copy_link(from))
  if needs_yes { to.click("Open the link") }
  expect to.count(css("dialog")) == 0
  expect to.address() == from.address() and marks(to) == marks(from)
  expect text_of(to, "aside") == text_of(from, "aside")
}

fn begin_on_laptop() -> BrowserTab {
  laptop = open_tab("/?kitchen=1", browser: "laptop")
  expect not laptop.is_visible("Copy game link")
  rehearse(laptop, "h7 h6 h5")
  choose(laptop, ["Wide", "One ear", "Blank", "Spin", "Fickle"])
  laptop
}

test "a game goes to the phone, comes back with another rehearsal, and goes again as a win" {
  set_time_limit(180s)
  (laptop, phone) = (begin_on_laptop(), open_blank_tab(browser: "phone"))
  carry(laptop, phone)
  expect cards(phone) == "Wide | One ear | Blank | Spin | Fickle"
  expect marks(phone) == "✗ Step 1 | 4 decoys left | Not ready"
  expect text_of(phone, "#suspects") == "32 of 1,024 cats still fit"
  expect phone.address() == "/?kitchen=1"

  phone.click("Swerve")
  click_squares(phone, "a3 b3 c3 d3 e3")
  phone.click("Second decoy")
  click_squares(phone, "i6 i5 i4")
  phone.click("Release both decoys")
  wait(20s)
  carry(phone, laptop, needs_yes: true)
  expect cards(laptop) == "Wide | One ear | Blank | Swerve | Fickle"
  expect marks(laptop) == "✓ Matches | ✓ Matches | 2 decoys left | Ready"
  expect text_of(laptop, "#suspects") == "24 of 1,024 cats still fit"

  open_act(laptop, "The real mouse")
  click_squares(laptop, "h7 h6 g6 f6 e6 e5 f5 f6 e6")
  send_mouse(laptop)
  carry(laptop, phone, needs_yes: true)
  for _ in 0..2 {
    expect text_of(phone, "#tally, .ending h2") == "1 cat belled | The cat is belled!"
    expect text_of(phone, ".ending p").starts_with("It took 8 steps, with 2 decoys to spare.")
    phone.reload()
  }
}

test "a link has half a model and no half-drawn path, and leaves other kitchens alone" {
  set_time_limit(120s)
  phone = open_tab("/?kitchen=2", browser: "phone")
  rehearse(phone, "a3 b3")
  laptop = open_tab("/?kitchen=1000", browser: "laptop")
  rehearse(laptop, "h7 h6 h5")
  choose(laptop, ["Wide", "Keen"])
  open_act(laptop, "New rehearsal")
  for key in ["up", "right"] { laptop.press(key) }
  expect text_of(laptop, ".route") == "Red decoy 2/18"

  carry(laptop, phone)
  expect text_of(phone, "#kitchen-number, #suspects") == "Kitchen 1000 | 16 of 1,024 cats still fit"
  expect cards(phone) == "Wide | Keen" and phone.is_visible("3 decoys left")
  expect text_of(phone, ".route") == "Red decoy 0/18"
  phone.visit("/?kitchen=2")
  expect marks(phone) == "Not checked | 4 decoys left | Not ready"
  expect text_of(phone, "#suspects") == "64 of 1,024 cats still fit"
}

test "a game that the cook ended is finished on the phone too, and isn't tallied" {
  set_time_limit(120s)
  (laptop, phone) =
    (open_tab("/?kitchen=1000", browser: "laptop"), open_blank_tab(browser: "phone"))
  rehearse(laptop, "h7 h6 h5")
  choose(laptop, ["Wide", "Keen", "Brief", "Spin", "Farthest"])
  open_act(laptop, "The real mouse")
  for key in ["h", "w", "up", "w"] { laptop.press(key) }
  laptop.click("Violet decoy 0/6")
  for key in ["h", "h", "w"] { laptop.press(key) }
  send_mouse(laptop)

  carry(laptop, phone, needs_yes: true)
  expect text_of(phone, "#tally, .ending h2") == "The cook came in."
  phone.click("Cook's kitchens")
  expect phone.address() == "/?kitchen=1001"
}

test "the longest game fits in a link" {
  set_time_limit(180s)
  (laptop, phone) = (open_tab("/?kitchen=1", browser: "laptop"), open_blank_tab(browser: "phone"))
  for _ in 0..5 {
    open_act(laptop, "New rehearsal")
    for _ in 0..18 { laptop.press("w") }
    laptop.click("Release the decoy")
  }

  choose(laptop, ["Wide", "One ear", "Blank", "Swerve", "Fickle"])
  open_act(laptop, "The real mouse")
  for _ in 0..18 { laptop.press("w") }
  send_mouse(laptop)
  carry(laptop, phone, needs_yes: true)
  expect marks(phone) == "{"✓ Matches | ".repeat(5)}Fell short | The answer"
  expect text_of(phone, ".ending h2") == "The mouse lost its nerve."
  expect phone.count(css(".timeline button")) == 22
}

test "a link that has lost its last characters can't be used" {
  set_time_limit(120s)
  link = copy_link(begin_on_laptop())
  phone = open_tab(link[..link.size - each(1, 3)], browser: "phone")
  expect phone.is_visible(damaged)
  expect marks(phone) == "5 decoys left | Not ready" and cards(phone) == ""
  expect phone.address() == "/?kitchen=1"
}

data NoCopying {}

NoCopying is Copier {
  fn write(self, _text: Str) -> Copier.write { :refused }
}

test "if the browser won't copy the link, it's shown, and all of that fits a phone"
    with Copier = NoCopying {} {
  set_time_limit(120s)
  tab = begin_on_laptop()
  tab.resize(320, 640)
  tab.click("Copy game link")
  expect not tab.is_visible("The game link has been copied.") and tab.is_focused("Game link")
  expect not tab.overflows_horizontally(css("html, dialog, textarea, .game-link"))
  expect marks(open_tab(after_site(tab.value("Game link")), browser: "phone")) == marks(tab)
  tab.click("Close")
  expect not tab.is_visible("Game link")
}

test "How to play explains the button" {
  tab = open_tab("/")
  tab.click("How to play")
  expect tab.has_text(
    css("dialog"),
    "Copy game link is offered once a kitchen has had a rehearsal.",
  )
}
