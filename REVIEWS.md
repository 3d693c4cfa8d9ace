# Reviews

## 2027-01-09, of f78fb4d

One small bug was found, in drawing on a phone. None was found in the rules, the saves or the links.

### The bug

**On a phone that's 375 px wide, a cook's kitchen draws a step that the finger never made.**

- **Input.** With nothing saved, open `/?kitchen=1000` on a touch screen of 375 by 667, and open
  "The real mouse". Drag in a level line from the middle of a3 to the middle of g3.
- **Right answer.** The route is a3 b3 c3 d3 e3 f3 g3. Those are the squares that the finger was
  taken across, six steps are allowed, and it's what the page draws at 390 px.
- **What it did.** It drew a3 b3 c3 d3 e3 f3 **f4**, and said "That's too far. A route has 6 steps
  at most." The board jumps up by 21 px at step 5, where a square is 36 px, and back at step 6.
- A drag that stops on f3 gets the same sixth step. So does tapping b3, c3, d3, e3 and f3, if the
  last tap slips sideways by one pixel, and then there's no message. Undo takes the step back.
- It was seen in Chromium's touch emulation, where the board jumps at widths of 370 to 378 px.
  Other fonts may give other widths.

### For the owner to decide

Each of these follows from a choice in README.md, and was seen on the page.

1. **An older link wipes a newer model, with no warning and no way back.** Open
   `/?kitchen=1&g=30000Rh7uuZ19a683ea`, and choose One ear, Blank, Swerve and Fickle. Open the same
   link again, as one would from a message to get back to the game. Only Wide is still chosen, and
   Back doesn't restore the rest. Should the page ask first?
2. **A finished game's link ends that kitchen for good, without asking.** Open
   `/?kitchen=1&g=34144Rh7uuMa3wZ1f8c3d6f` in a browser that hasn't rehearsed there. The game is
   lost and her habits are shown, and no kitchen can be started again. A link that a friend sends to
   show off a win likewise spoils the kitchen, and counts in the tally. Should the page ask first?
3. **One stray rehearsal shuts a link out for good.** Release a decoy that waits in a3 in kitchen 1,
   and then open the winning link `/?kitchen=1&g=34144Rh7uuMh7ulllurdlZe6258c5c`. It's refused, so
   that win can never be brought to this browser. This is the README's open question.
4. **A link that's cut short before its `g` gives no message,** though the ticket asks for one. One
   for kitchen 1012 opens kitchen 101 if it's cut to `?kitchen=101`, which can't be helped. But
   `?kitchen=1012&` is silent too. No game is changed.

### What was tried

All of it was on the released site, in Chromium. No real phone or other browser was tried.

- A random game in each of the 1,029 kitchens, opened by a link and compared with a separate model
  of the rules, which took the floor from the page's drawing. The count of cats, the marks, each
  step of one rehearsal and of the real run, the ending, the tally and the copied link all agreed.
- The route hint, followed to its end 240 times in 80 kitchens, with true and false models and with
  spare decoys. Each route that it finished bells the model. The slowest hint took 0.4 s.
- 2,700 random clicks, keys and reloads in two tabs of one browser. Nothing broke, no rehearsal was
  lost, and no finished game changed.
- Odd kitchen numbers, links that were cut, mangled or added to, illegal games with a right
  checksum, and the longest game. A browser that won't save, and one that won't copy.
- Back, a held Enter, a double tap and another tab's change of model, each while the last question
  was open. None sent the mouse. Keys behind the help, and widths from 320 to 1,400 px.
