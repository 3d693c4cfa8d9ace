# Rehearsals for Belling the Cat

A game of deduction in a web page. The cat has five hidden habits (sight, hearing, memory, turning
and preference), which make her one of 1,024 cats. You have five wind-up decoys and one real mouse.

1. **Rehearse.** Click, drag or use the arrow keys to draw a decoy's path, release it, and watch the
   replay. Two decoys released together can show which she prefers.
2. **Model her.** Choose an answer for each habit. The model is run through every rehearsal, and
   its first wrong step is marked and explained.
3. **Bell her.** Once the model matches, plot the real mouse's route onto her square from behind.
   The model acts out the route as you draw it, but the real cat has the last word.

"How to play" on the page has the rules in full. There are 1,029 kitchens, each at its own address,
such as `/?kitchen=12`.

Kitchens 1 to 999 are ordinary, and a lone mouse will do. Kitchens 1000 to 1029 are **the cook's
kitchens**, where it takes two:

- The real mouse always goes with a decoy, so that one is kept back and rehearsals may use only
  four. A rehearsal is otherwise the same, with up to 18 steps and no cook.
- A plan is the two routes, of 1 to 6 steps each. The real run stops after step 6 at the latest,
  and a mouse that's still loose loses. The forecast and the last question go by the same rule.
- The route hint keeps what's drawn, and adds a step to the shorter route (the mouse's, in a tie).
  The answer is a shortest safe plan.
- Some plan bells her, but no lone mouse could in 6 steps, and no one plan suits all four
  preferences. Four well-chosen decoys tell her from every other cat.
- "Cook's kitchens" and "Ordinary kitchens" open the first unfinished kitchen of their set, or its
  first if all are finished. The arrows run through both sets, and "Another cat" stays in its own.

Once a kitchen has had a rehearsal, **"Copy game link"** copies an address that takes its game to
another browser. If the browser won't copy it, the page shows it.

- A link has that kitchen's rehearsals in order, the model as far as it's chosen, and the real
  mouse's run if it has gone. It has no routes that are still being drawn, and needs no server. It
  has no spaces, and at most 200 characters after the site's own address.
- Opening it makes that the kitchen's game, with the same replays, marks, count of cats and ending.
  It's saved like any other, a win counts in the tally, and the address goes back to the plain one.
- A link never gives back a decoy or the mouse. So it has to begin with the rehearsals that this
  browser already has in that kitchen, and it can't change a game that's over.
- **A link asks first** if it would end a game that isn't over here, even one that isn't begun, or
  if it would change or clear a card that's chosen here. It asks once, says what would be lost, and
  shows nothing of a finished game. Any other link that can be used opens with no question.
- A yes takes the link up, if it can still be used then. A no, Escape or a reload changes no game.
  Either way, the address goes back to the plain one.
- A link that can't be used asks nothing and changes no game. The page says why, and opens the
  kitchen as a plain address would. No link changes another kitchen's game.

**On a phone,** or any screen from 320 px wide:

- Adding or taking back a step never moves the board, Wait or Undo. So tapping one spot on Wait or
  Undo again and again never spends a decoy or the mouse.
- The whole board fits on the screen, upright or sideways. A swipe on it draws, and there's always
  at least 44 px of room where a swipe scrolls the page.

It's written in Stet, whose pages are experimental, and it has been tried only in Chromium. The
tests need Chromium and Node 22.15 or later.

    stet run --watch                  # serves it at http://127.0.0.1:8080
    stet prove --thorough
    stet test --thorough --scripts
    slow/all_kitchens.sh              # checks all the deals on the page's own JavaScript
    stet release                      # writes the site to site/dist

## The rules that it keeps

### Proved

The proofs are about the rules, and they don't rule out a crash. It's only tested that the page
draws the game faithfully, turns clicks and drags into the right routes, and gets the same game back
after a reload or in another tab.

- **Everything moves on whole squares.** In one step, a mouse or the cat moves one square at most.
  In a game's replays, nobody is ever outside the walls or on a piece of the plan's furniture. The
  squares that count as rugs and creaky boards are the plan's too.
- **The turn order is fixed.** First each loose mouse makes its route's next move, whatever she goes
  on to do. Then, from where she stood, she notices just the mice that she sees or hears on their
  new squares, and chases one of those squares. A touch on her collar costs her that turn. A run
  ends when no mouse is loose, or four steps after the longest route.
- **A catch or a belling happens just when it should.** A mouse that steps onto her square from
  right behind her has her collar. Any other loose mouse is caught if it's on a square where she
  stood before or after her move, and otherwise stays loose. No replay in a game has a loose mouse
  on her square.
- **Her preference, memory and turning do what their cards say,** given which mice she sees or
  hears and which ways are shortest. Working those out is only tested, except that no cat hears a
  step on a rug and every cat hears a creaky board.
- **The cat never acts randomly.** A run is worked out from the kitchen, her habits and the routes,
  and a deal from its number. Neither draws on chance or the clock.
- **Every replay is of the same hidden cat,** so a model that has her habits is never turned away.
- **The first wrong step is the first.** In a replay, the model differs from her on the marked step
  and on no earlier one. With no mark, it matches to the end.
- **The real mouse's replay has the game's ending.** It stops at the step that decides the mouse's
  fate, or where the run ends or the cook comes in. A wrong step is marked if it came by then.
- **A game tells no more of her than its replays do.** If another cat would have given the same
  replays, the game would have told you the same things, and refused the same moves for the same
  reasons. That holds until the real mouse goes. The proof lists a game's methods by hand, so a new
  one has to be added to it. The compiler also stops a view from dealing the kitchen again, looking
  up its recipe, or playing on a copy of the game (package.stet).
- **There are five decoys and one mouse.** A game accepts a legal rehearsal just when it isn't over
  and has the decoys for it. A legal route starts at a hole, has 1 to 18 steps and keeps to the
  floor. A game lets the real mouse go only once, and only when there has been a rehearsal and the
  model matches all of them. It gives out her habits only after the mouse has gone.
- **"Risk the mouse" asks first.** It sends the mouse only after a yes, and by the routes that were
  asked about.
- **Choosing a card changes that habit and no other,** and changes nothing once the game is over.
- **The ending is the real mouse's fate,** and never a decoy's.
- **In a cook's kitchen, one decoy is kept back.** Rehearsals may use four decoys and no more. The
  real mouse goes only with a decoy, on two legal routes of 1 to 6 steps. After any rehearsals that
  the model matches, the dealer's safe plan is accepted and wins. That the page stops you from
  drawing a seventh step is only tested.
- **The cook comes in after step 6,** in kitchens 1000 to 1029 and in no others. The ending is the
  mouse's fate on that step, or at the run's end if that's sooner, and its replay goes no further.
- **The ordinary kitchens and the cook's are separate sets.** "Another cat" is the next in the same
  set, wrapping round. The kitchen that's offered for a set is its first unfinished one, or its
  first if all are finished.
- **A link gives back neither a decoy nor the mouse that this browser has spent.** It keeps this
  browser's rehearsals in order, and can't change a game that's over, whatever the answer to its
  question. A link that's refused leaves the game as it was, and saving a game changes no other
  kitchen's. That a good link is accepted, is judged against the newest save, and is opened and
  saved in the right kitchen, is only tested.
- **No link ends a game, or changes or clears a chosen card, without a yes.** The rules call for a
  question only if the link can be used and would do one of those, and they name no cards for a
  finished game's link. That the page asks just then, and what its question says, is only tested.
- **A link is short.** Any game's code has at most 170 characters. The page puts up to 17 between
  the site's address and the code, which is only tested.

### Checked on every link

- **A link is taken up only if its moves, made again by the rules, give a game with that very
  code,** checksum and all. It's proved that no link gets round this check. The checksum is against
  accidents, and anyone who reads the page's code can write a link for any legal game.

### Checked on every deal

- **A kitchen is dealt only with a safe plan:** one route, or two in a cook's kitchen. The deals are
  worked out ahead, in rules/recipes.txt, and a plan is played out each time that its kitchen opens.
  A kitchen that failed wouldn't open, and nor would one whose cushion is under furniture or in
  front of a hole. It's proved that no deal gets round this check. That all 1,029 pass it, and that
  each plan is a shortest, is only tested.

### Only tested

- Which squares each sight and hearing covers, and which mouse she takes in a tie. Lines of sight
  and shortest walks are compared with slow models.
- In each of the 999 ordinary kitchens, the safe route has 7 steps or more and fails against nine
  cats in ten, and there are five decoys that tell her from every other cat. The test chooses them
  knowing her, so a player may not find them. The dealer doesn't look for them.
- In each of the 30 cook's kitchens, no lone mouse bells her in 6 steps, no plan bells all four
  preferences (every plan is tried), and four decoys, chosen in the same way, tell her from every
  other cat. No two share a floor plan or a cat, and each card is hers in 3 to 15 of them.
- All 1,029 deals stay as they were, and so do three runs of each one's cat. A game comes back from
  its save just as it was, for generated play on ordinary terms and for a few games with the cook.
- That a copied link is accepted and gives back the same game, and that its code has only letters
  and digits, for generated play in both sets of kitchens. One link is cut and changed at every
  character, and mangled ones are opened on the page. A browser that won't copy is a stand-in.
- That a link's question shows nothing of a finished game, and that no answer takes back what
  another tab has done meanwhile. Five links are opened on each of seven games, with every answer.
- That the page keeps still under a finger, at 59 widths from 320 to 1,280 px, and that the board
  fits with room to scroll, on 32 screens. These use Chromium's touch emulation and one font.
- That each move and each change to a route is saved, and that a tab which has missed another's
  moves doesn't save over them.
- That the page keeps her secret. In each of kitchens 1 and 1000, two games are played against four
  cats and three, who give the same replays. The words, counts, hints, forecasts, marks, shading,
  save and link have to be the same until the real mouse goes.
- The count of cats that still fit, the hints, the forecast and the cook's countdown. The search for
  a plan is compared with trying every plan.
- All that the page draws and says. Page tests read back the board, the timeline, the captions and
  the ending, and measure which squares the furniture covers in two kitchens.

The secret is kept from a player, and not from someone who reads the page's code, since a kitchen's
number decides its cat.

## Decisions that the brief left open

- A decoy runs once, whether or not it's caught, so a pair uses two. Any route has 18 steps at most.
- A replay shows when she notices something, but not how or which mouse. The model has to match
  that too.
- In an ordinary kitchen, a spare decoy may go along with the real mouse, but none needs one.
- A route that ends short of her collar loses. The page warns if the model expects that, or a catch.
- A run still ends four steps after its longest route. So a plan of two one-step routes ends at step
  5, and if the mouse is loose then, the cook comes in.
- The countdown follows the moment that the real mouse's board shows, and stays at 6 in a rehearsal.
- A cook's kitchen has the links to both sets, so that either is one click away.
- Hints are worked out from the rehearsals and the model, and never from the real cat.
- Each kitchen's rehearsals, model and ending are saved in the browser, so a reload gives back
  neither a decoy nor the mouse. Tabs share that game, and a move is made on its newest save.
- Routes are saved as they're drawn, but their Undo steps aren't.
- A saved game or a link names its kitchen only by number, so a change to a recipe, the furnishing
  or the cat's behavior changes games that are under way. rules/pinned.tests pins them all, to catch
  that.
- A link's question names the cards that would be lost, unless its game is over, since that would
  give away its model. A yes is to the whole link, so it also covers a card that another tab chooses
  while the question is open.
- Routes that were being drawn in a browser stay when it opens a link.
- The advice below the board has a fixed height. In a very wide font, the longest has to be scrolled.

## The owner's decisions

- Deals may be worked out ahead, and no kitchen should open noticeably slower than kitchen 1.
- "Cats still fit" counts every cat that matches the replays, in any kitchen, even one who couldn't
  have been dealt there.
- The model hint stays as it is. It isn't told the real cat, so it may name a habit that's right.
- The secret is kept as it is, by a proof that lists a game's methods and not by a type.
- The dealer doesn't ask whether a player can find the best decoys.
- The choices that were made for the cook's kitchens all stand.
- A kitchen that was played differently in two browsers goes on refusing the other's link, since
  replacing it would give back decoys.
- A link that's cut before its `g`, such as `?kitchen=10`, opens as a plain address.
- A pinch on the board doesn't zoom.
- Each tab draws for itself. If two draw on the same board of one kitchen, the later drawing is the
  one that's saved.

## The code

| In site/src | |
|-|-|
| rules/ | The game, with its claims and no views. Start at scene.stet for a step, and game.stet for a whole game. laws.stet and cards.stet say what a step is proved to do. terms.stet has what the cook changes, recipes.txt the deals, and link.stet a link's code |
| state/ | The vars: the game and its saving, the routes being drawn and theirs, and what the board shows. dealer.stet lets a test seat another cat |
| views/ | The HTML and SVG, each with its own style sheet |
| *.tests | The page tests, which mostly play kitchen 1. cook.tests plays kitchen 1000, link_copying.tests two browsers, and phone.tests a touch screen |

It uses Stet's look, icons, tabs, dialog, toasts, tooltips, shortcuts and extra/undo. The timeline
looks like a table, but extra/data_table was left out: it's a row of buttons for choosing a step,
with nothing to sort, filter or page through.
