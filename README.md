# Rehearsals for Belling the Cat

This is a game of deduction in a web page. The mice want to hang a bell on the cat, and they have
only one real mouse to risk. She never acts by chance, but she has five hidden habits: her sight,
hearing, memory, turning and preference. Those make her one of 1,024 cats.

You send five wind-up decoys through her kitchen, and watch what she does. You build a model cat
that does the same. Then you plot the real mouse's route to her collar.

## Start the game

You need Stet, and Node 22.15 or later. Run this in the project's top folder:

    stet run --watch

Then open <http://127.0.0.1:8080>. "How to play" on the page explains the game and its keys. Stet's
pages are experimental, and this one has been tried only in Chromium.

## Play one game

**This gives kitchen 1 away,** and a kitchen can't be played twice. To solve it yourself, skip this
section.

Open <http://127.0.0.1:8080/?kitchen=1> in a browser that hasn't played there. The letters and
numbers on the walls name the squares. Let each replay finish before you go on.

1. Click h7, which is in front of a mouse hole, and then h5. Press "Release the decoy". She catches
   it, and the page says "32 of 1,024 cats still fit".
2. Choose the cards Wide, Keen, Blank, Swerve and Loyal for your model. The page says "✓ It matches
   every rehearsal, but so do 31 other cats."
3. Open "New rehearsal". Click i6, h6, h7 and g7, and press "Release the decoy". On step 2 she keeps
   still, and the page says "First wrong step: your model hears the red decoy and steps forward."
   So choose One ear. Your model matches again, and so do only 3 other cats.
4. It takes two decoys to see which she prefers. Open "New rehearsal", and click h7 and h6. Press
   "Second decoy", click i5, and press "Release both decoys". The page says "✗ It goes wrong at step
   1 of rehearsal 3." Choose Fickle, and it says "✓ It matches every rehearsal, and no other cat
   does. This is her."
5. Open "The real mouse", and click h7, h6, g6, f6, e6, e5, f5, f6 and e6. Your model acts out the
   route as you draw it, and the page says "If your model is right, the mouse reaches her collar at
   step 8."
6. Press "Risk the mouse" and then "Send the mouse". The page says "The cat is belled! It took 8
   steps, with 1 decoy to spare. Your model had all five of her habits."

The test in site/src/readme.tests plays this very game.

## What is proved, and what is only tested

The heart of the game is proved. That covers the order of a step, who is caught, the count of decoys
and the mark on a model's first wrong step. It's also proved that a game keeps her habits secret,
and that no link gives back a spent decoy.

The proofs are about the rules behind the page, and they don't rule out a crash. It's only tested
that the page draws the game faithfully, says the right words, and turns clicks, drags and keys into
the right routes. Those tests read back the board, the timeline, the captions and the ending, and
measure which squares the furniture covers in two kitchens.

The next section gives every rule once, under one of these labels.

- A rule that's **proved** holds for every input.
- A rule that's **checked** is tried by the program each time, and it's proved that nothing gets
  round the check.
- A rule that's **only tested** held for the cases that the tests tried.
- A rule that's **decided** is a choice or a known limit, and has no check of its own.

## The rules

### A step

**Proved**

- Everything moves on whole squares, and by one square at most in a step. In a game's replays,
  nobody is ever outside the walls or on the furniture. The squares that count as furniture, rugs
  and creaky boards are those in the kitchen's layout.
- The mice go first, and each loose one makes its route's next move. Then, from where she stood, the
  cat notices just the mice that she sees or hears on their new squares, and chases one of those
  squares. A touch on her collar costs her that turn.
- A mouse that steps onto her square from right behind her has her collar. Any other loose mouse is
  caught if it's on a square where she stood before or after her move, and otherwise stays loose. No
  replay in a game has a loose mouse on her square.
- A run ends when no mouse is loose, or four steps after its longest route.
- Her preference, memory and turning do what their cards say, given which mice she notices and which
  ways are shortest. No cat hears a step on a rug, and every cat hears a creaky board.
- She never acts randomly. A run depends only on the kitchen, her habits and the routes.

**Only tested**

- Each sight and hearing covers the squares that its card says, and she chases by a shortest way.
  Lines of sight and shortest walks are compared with slow models.
- Of two mice that are equally far, she takes the one that she noticed first.

### Rehearsals and the model

**Proved**

- A legal route starts at a hole, has 1 to 18 steps and keeps to the floor.
- There are five decoys. Each runs once, whether or not it's caught, so a pair uses two. A game
  accepts a legal rehearsal just when it isn't over and has the decoys for it.
- Every replay is of the same hidden cat, so a model that has her habits is never turned away.
- Choosing a card changes that habit and no other, and changes nothing once the game is over.
- In a replay, the model differs from her on the marked step and on no earlier one. If there's no
  mark, it matches to the end.

**Only tested**

- A replay shows when she notices something, but not how or which mouse. The model has to match that
  too, and its first wrong step is explained.
- "Cats still fit" counts every cat that matches the replays. By the owner's choice, that includes
  one who couldn't have been dealt in this kitchen.

### The real mouse

**Proved**

- The mouse goes only once, and only when there has been a rehearsal and the model matches them all.
- "Risk the mouse" asks first. The mouse goes only after a yes, and by the routes that were asked
  about.
- The ending is the real mouse's fate, and never a decoy's.
- Its replay has that same ending. The replay stops at the step that decides the mouse's fate, or
  where the run ends or the cook comes in. A wrong step is marked if it came by then.

**Only tested**

- In an ordinary kitchen, a spare decoy may go along, but none needs one.
- The model forecasts the routes as they're drawn, but the real cat has the last word. A route that
  ends short of her collar loses. The question warns you if the model expects that, or a catch.

### The cook's kitchens

Kitchens 1 to 999 are ordinary. Kitchens 1000 to 1029 are the cook's, where it takes two mice.

**Proved**

- The real mouse always goes with a decoy, so that one is kept back and rehearsals may use only
  four. A rehearsal is otherwise the same, and has no cook.
- The plan for the real run is two legal routes, of 1 to 6 steps each.
- The cook comes in after step 6, in her kitchens and no others. The ending is the mouse's fate on
  that step, or at the run's end if that's sooner.

**Only tested**

- A mouse that's still loose then loses. So does one that's loose at step 5, where a plan of two
  one-step routes ends. The forecast and the last question go by the same rule.
- The page stops you from drawing a seventh step.
- The countdown follows the moment that the real mouse's board shows, and stays at 6 in a rehearsal.

### Her secret and the hints

**Proved**

- A game gives out her habits only after the mouse has gone. Until then, it tells no more of her
  than its replays do. If another cat would have given the same replays, the game would have told
  you the same things, and refused the same moves for the same reasons. By the owner's choice, the
  proof lists a game's methods by hand, so a new method has to be added to it.
- The compiler stops a view from dealing the kitchen again, looking up its recipe, or playing on a
  copy of the game. Those limits are in package.stet.

**Only tested**

- The page keeps the secret too. In each of kitchens 1 and 1000, two games are played against four
  cats and three, who give the same replays. The words, counts, hints, forecasts, marks, shading,
  save and link have to be the same until the real mouse goes.
- Hints come from the rehearsals and the model, and never from the real cat.
- The route's hint keeps what's drawn, and adds a step to the mouse's route. In a cook's kitchen it
  adds to the shorter of the two, or to the mouse's in a tie. Its search is compared with trying
  every plan in a small kitchen.

**Decided**

- The model's hint may name a habit that's already right, which the owner accepts.
- The secret is kept from a player, and not from someone who reads the page's code.

### The deals

A deal is a kitchen's layout, its cat and a safe plan. All of them are worked out ahead, in
site/src/rules/recipes.txt.

**Proved**

- A kitchen's number decides its deal, with no help from chance or the clock.
- After any rehearsals that the model matches, the safe plan is accepted and wins.

**Checked**

- The safe plan is played out each time that its kitchen opens. It has one route, or two in a cook's
  kitchen. A kitchen wouldn't open if its plan failed, or if her cushion were under furniture or in
  front of a hole.

**Only tested**

- All 1,029 deals pass that check, and each safe plan is a shortest. When a game is over, the page
  shows that plan as the answer.
- In each ordinary kitchen, the safe plan has 7 steps or more, and fails against nine cats in ten.
- In each cook's kitchen, no lone mouse bells her in 6 steps, and no plan suits all four
  preferences, though every plan is tried. No two of the 30 share a layout or a cat, and each card
  is hers in 3 to 15 of them.
- Five well-chosen decoys tell her from every other cat, or four in a cook's kitchen. The test
  chooses them knowing her. By the owner's choice, nothing asks whether a player could find them.
- No deal ever changes, and nor do three runs of each one's cat. A save or a link names its kitchen
  only by number, so a change to a recipe, the furnishing or the cat's behavior would change games
  that are under way. rules/pinned.tests catches that.

**Decided**

- The owner asks that no kitchen open noticeably slower than kitchen 1.

### Going from one kitchen to another

**Proved**

- "Another cat" is the next kitchen in the same set, ordinary or cook's, and wraps round.
- "Cook's kitchens" and "Ordinary kitchens" offer the first unfinished kitchen of their set, or its
  first if all are finished.

**Only tested**

- Each kitchen has its own address, such as `/?kitchen=12`. The arrows run through both sets, and a
  cook's kitchen has the links to both.

### Saving

**Proved**

- Saving a game changes no other kitchen's.

**Only tested**

- Each move is saved in the browser, so a reload gives back neither a decoy nor the mouse. A game
  comes back with the same rehearsals, model and ending. That's tried for generated play on ordinary
  terms, and for a few games with the cook.
- Tabs share the game, and a move is made on its newest save. So a tab that has missed another's
  moves doesn't save over them.
- Routes are saved as they're drawn, and each tab draws for itself.

**Decided**

- Undo steps aren't saved.
- If two tabs draw on the same board of one kitchen, the later drawing is the one that's saved. That
  is the owner's choice.

### Game links

Once a kitchen has had a rehearsal, "Copy game link" copies an address that takes its game to
another browser. It needs no server.

**Proved**

- A link never gives back a decoy or the mouse that this browser has spent, whatever the answer to
  its question. It has to begin with the rehearsals that are already here, in order, and it can't
  change a game that's over. So a kitchen that was played differently in two browsers goes on
  refusing the other's link, which the owner accepts.
- No link ends a game, even one that isn't begun here, or changes or clears a chosen card, without
  a yes. The rules call for a question only if the link can be used and would do one of those. They
  name no cards for a finished game's link, since that would give away its model.
- A link that's refused leaves the game as it was.
- A game's code has at most 170 characters.

**Checked**

- A link is taken up only if its moves, made again by the rules, give a game with that very code,
  checksum and all. The checksum is against accidents, and anyone who reads the page's code can
  write a link for any legal game.

**Only tested**

- A link has the kitchen's rehearsals in order, the model as far as it's chosen, and the real
  mouse's run if it has gone. It has no route that's still being drawn, and opening it leaves such
  routes alone.
- Its code has only letters and digits. The page puts up to 17 characters before that, so a link has
  no spaces and at most 200 characters after the site's own address.
- If the browser won't copy the link, the page shows it. The test uses a stand-in for that browser.
- A good link is accepted, and is saved as its own kitchen's game and no other's. It gives the same
  replays, marks, count of cats and ending, and a win counts in the tally. The round trip is tried
  for generated play in both sets of kitchens.
- The page asks just when the rules call for it, and only once. The question says what would be
  lost, names the cards unless the link's game is over, and shows nothing of a finished game. A no,
  Escape or a reload changes no game. Five links are opened on each of seven games, with every
  answer.
- A link is judged against the newest save, and again after a yes, so no answer takes back a move
  that another tab has made meanwhile. A yes is to the whole link, though, so it covers a card that
  another tab chooses while the question is open.
- If a link can't be used, the page asks nothing, says why, and opens the kitchen as a plain address
  would. One link is cut and changed at every character, and mangled ones are opened on the page.
- Whatever becomes of a link, the address goes back to the plain one.

**Decided**

- A link that's cut before its `g`, such as `?kitchen=10`, opens as a plain address. That is the
  owner's choice.

### Phones and other screens

These hold on any screen from 320 px wide. The tests use Chromium's touch emulation and one font.

**Only tested**

- Adding or taking back a step never moves the board, Wait or Undo. So tapping one spot on Wait or
  Undo again and again never spends a decoy or the mouse. That's tried at 59 widths up to 1,280 px.
- The whole board fits on the screen, upright or sideways. A swipe on it draws, and there's always
  at least 44 px of room where a swipe scrolls the page. That's tried on 32 screens.

**Decided**

- A pinch on the board doesn't zoom. That is the owner's choice.
- The advice below the board has a fixed height. In a very wide font, the longest advice has to be
  scrolled, and a decoy's name may be cut short on the narrowest screens.

## Work on the code

The tests need Chromium too.

    stet prove --thorough             # proves the claims
    stet test --thorough --scripts    # runs the tests
    slow/all_kitchens.sh              # checks all the deals on the page's own JavaScript
    stet release                      # writes the site to site/dist

The code is in site/src.

- app.stet puts the page together, and follows its address.
- rules/ has the game and its claims, with no views. Start at scene.stet for a step, and at
  game.stet for a whole game. laws.stet and cards.stet say what a step is proved to do. terms.stet
  has what the cook changes, and link.stet has a link's code.
- state/ has the vars. session.stet has the game and its saving, drafting.stet has the routes that
  are being drawn, and stage.stet has what the board shows. dealer.stet lets a test seat another
  cat.
- views/ has the HTML and SVG, each with its own style sheet.
- The .tests files beside app.stet are the page tests, which mostly play kitchen 1. They share
  player.tests and sample_links.tests. The tests of the rules share rules/helpers.tests and
  rules/playing.tests.

In the code, a *layout* is what's on a kitchen's floor. A *draft* is the routes that are being drawn
on one board. A *plan* is the routes of a real run, which are the mouse's and then any decoy's.

The page uses Stet's look, icons, tabs, dialog, toasts, tooltips, shortcuts and extra/undo. The
timeline looks like a table, but extra/data_table was left out. The timeline is a row of buttons for
choosing a step, with nothing to sort, filter or page through.
