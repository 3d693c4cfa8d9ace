# Rehearsals for Belling the Cat

A game of deduction in a web page. The cat has five hidden habits (sight, hearing, memory, turning
and preference), which make her one of 1,024 cats. You have five wind-up decoys and one real mouse.

1. **Rehearse.** Click, drag or use the arrow keys to draw a decoy's path, release it, and watch the
   replay. Two decoys released together can show which she prefers.
2. **Model her.** Choose an answer for each habit. The model is run through every rehearsal, and
   its first wrong step is marked and explained.
3. **Bell her.** Once the model matches, plot the real mouse's route onto her square from behind.
   The model acts out the route as you draw it, but the real cat has the last word.

"How to play" on the page has the rules in full. There are 999 kitchens, each at its own address,
such as `/?kitchen=12`.

It's written in Stet, whose pages are experimental, and it has been tried only in Chromium. The
tests need Chromium and Node 22.15 or later.

    stet run --watch                  # serves it at http://127.0.0.1:8080
    stet prove --thorough
    stet test --thorough --scripts
    slow/all_kitchens.sh              # deals all 999 kitchens
    stet release                      # writes the site to site/dist

## The rules that it keeps

### Proved

These hold for any call that returns.

- **Everything moves on whole squares.** In one step, a mouse or the cat moves one square at most,
  and never onto a square that the kitchen counts as furniture or wall. A mouse is caught only on a
  square where the cat stood before or after her move. It reaches her collar only from right behind
  her.
- **The cat never acts randomly.** A run is worked out from the kitchen, her habits and the routes,
  and uses neither random numbers nor the clock.
- **Every replay is of the same hidden cat,** so a model that has her habits is never turned away.
- **The first wrong step is the first.** The step that's found for a rehearsal is one where the
  model's replay differs from hers, and they agree at every earlier one. None is found only if they
  agree throughout.
- **There are five decoys and one mouse.** A game accepts a legal rehearsal just when it isn't over
  and has the decoys for it. It lets the real mouse go only once, and only when there has been a
  rehearsal and the model matches all of them. It gives out her habits only after that.
- **A kitchen is dealt only with a safe route,** and a player who sends the mouse alone along that
  route wins. This holds because the route is played out and checked on every deal, and a kitchen
  that fails is thrown away. The search that finds the route is only tested.

### Only tested

- The order of a step (the mice, and then the cat), and that each habit does what its card says.
- Which squares the plan's furniture closes, lines of sight, and her shortest way round things.
- That every number deals a kitchen, which `slow/all_kitchens.sh` tries. In the first 12, the safe
  route has 7 steps or more and fails against nine cats in ten. In the first 20, five well-chosen
  decoys tell her from every other cat.
- The count of cats that still fit, the hints, and saving.
- All that the page draws and says. Page tests read back the board, the timeline, the captions and
  the ending.

## Decisions that the brief left open

- A decoy runs once, whether or not it's caught, so a pair uses two. Any route has 18 steps at most.
- A replay shows when she notices something, but not how or which mouse. The model has to match
  that too.
- A spare decoy may go along with the real mouse, which is when her preference matters. No kitchen
  needs one.
- A route that ends short of her collar loses. The page warns if the model expects that, or a catch.
- Hints are worked out from the rehearsals and the model, and never from the real cat.
- Each kitchen's rehearsals, model and ending are saved in the browser, so a reload gives back
  neither a decoy nor the mouse. A route that's half drawn isn't saved.
- A saved game names its kitchen only by number, so a change to the dealer or to the cat's behavior
  changes games that are under way. A test pins the first two kitchens, to catch that.

## The code

| In site/src | |
|-|-|
| rules/ | The game, with its claims and no views. Start at scene.stet for a step, and game.stet for a whole game |
| state/ | The vars: the game and its saving, the routes being drawn, and what the board shows |
| views/ | The HTML and SVG, each with its own style sheet |
| *.tests | The page tests, which play kitchen 1 |

It uses Stet's look, icons, tabs, dialog, toasts, tooltips, shortcuts and extra/undo. The timeline
looks like a table, but extra/data_table was left out: it's a row of buttons for choosing a step,
with nothing to sort, filter or page through.
