# Reviews

## 2027-01-09, of f78fb4d

One small bug was found, in drawing on a phone. None was found in the rules, the saves or the links.

### The bug

**On a phone that's 375 px wide, a cook's kitchen draws a step that the finger never made.**

- **Input.** With nothing saved, open `/?kitchen=1000` on a touch screen of 375 by 667, and open
  "The real mouse". Drag in a level line from the middle of a3 to the middle of g3.
- **Right answer.** The route is a3 b3 c3 d3 e3 f3 g3. Those are the squares that the finger was
  taken across, six steps are allowed, and it's what the page draws at 390 px.
- **What it did.** It drew a3 b3 c3 d3 e3 f3 **f4**, and said "That's too far. A route has 6 steps
  at most." The board jumps up by 21 px at step 5, where a square is 36 px, and back at step 6.
- A drag that stops on f3 gets the same sixth step. So does tapping b3, c3, d3, e3 and f3, if the
  last tap slips sideways by one pixel, and then there's no message. Undo takes the step back.
- It was seen in Chromium's touch emulation, where the board jumps at widths of 370 to 378 px.
  Other fonts may give other widths.

### For the owner to decide

Each of these follows from a choice in README.md, and was seen on the page.

1. **An older link wipes a newer model, with no warning and no way back.** Open
   `/?kitchen=1&g=30000Rh7uuZ19a683ea`, and choose One ear, Blank, Swerve and Fickle. Open the same
   link again, as one would from a message to get back to the game. Only Wide is still chosen, and
   Back doesn't restore the rest. Should the page ask first?
2. **A finished game's link ends that kitchen for good, without asking.** Open
   `/?kitchen=1&g=34144Rh7uuMa3wZ1f8c3d6f` in a browser that hasn't rehearsed there. The game is
   lost and her habits are shown, and no kitchen can be started again. A link that a friend sends to
   show off a win likewise spoils the kitchen, and counts in the tally. Should the page ask first?
3. **One stray rehearsal shuts a link out for good.** Release a decoy that waits in a3 in kitchen 1,
   and then open the winning link `/?kitchen=1&g=34144Rh7uuMh7ulllurdlZe6258c5c`. It's refused, so
   that win can never be brought to this browser. This is the README's open question.
4. **A link that's cut short before its `g` gives no message,** though the ticket asks for one. One
   for kitchen 1012 opens kitchen 101 if it's cut to `?kitchen=101`, which can't be helped. But
   `?kitchen=1012&` is silent too. No game is changed.

### What was tried

All of it was on the released site, in Chromium. No real phone or other browser was tried.

- A random game in each of the 1,029 kitchens, opened by a link and compared with a separate model
  of the rules, which took the floor from the page's drawing. The count of cats, the marks, each
  step of one rehearsal and of the real run, the ending, the tally and the copied link all agreed.
- The route hint, followed to its end 240 times in 80 kitchens, with true and false models and with
  spare decoys. Each route that it finished bells the model. The slowest hint took 0.4 s.
- 2,700 random clicks, keys and reloads in two tabs of one browser. Nothing broke, no rehearsal was
  lost, and no finished game changed.
- Odd kitchen numbers, links that were cut, mangled or added to, illegal games with a right
  checksum, and the longest game. A browser that won't save, and one that won't copy.
- Back, a held Enter, a double tap and another tab's change of model, each while the last question
  was open. None sent the mouse. Keys behind the help, and widths from 320 to 1,400 px.

## 2027-01-09, a second review, of b0e90f4

Two more bugs were found, both on a phone. The first review's bug and questions still stand, since
no code has changed.

### The bugs

**1. On a phone that's 360 px wide, tapping Undo twice spends two decoys for good.**

- **Input.** With nothing saved, open `/?kitchen=1` on a touch screen of 360 by 800. Tap b3, then
  "Second decoy", and then h5, e5, e2 and c2, so that the violet decoy has 10 steps. Tap the middle
  of Undo, and half a second later tap the same spot again.
- **Right answer.** The violet path goes back to h7 h6 h5 g5 f5 e5, and five decoys are left. The
  player only asked to take back two taps.
- **What it did.** The first tap moved the buttons up by 50 px, which put "Release both decoys" under
  the finger. The second released them on the unfinished paths, with no question. Three decoys are
  left, also after a reload, and a kitchen can't be started again.
- The buttons move when a path goes from 10 steps or more to fewer. Release lands where Undo was at
  widths of 357 to 364 px for this pair, 365 to 372 if the other path has 10 steps too, and 339 to
  346 for a lone decoy. There are such bands between 605 and 688 px as well. Other fonts may give
  other widths. A second tap within about 0.3 s is ignored.

**2. On a phone that's held sideways, the board fills the screen and the page won't scroll.**

- **Input.** With nothing saved, open `/?kitchen=1` on a touch screen of 667 by 375, and tap "New
  rehearsal" or "The real mouse". Then swipe up the middle of the screen, to reach the buttons.
- **Right answer.** The player can get to the rest of the page, since no move can be made without it.
- **What it did.** The tap scrolled the board to the top, where it's 647 px wide and 517 high. Row 7,
  most of row 6, the tabs and every button are off the screen. The swipe scrolled nothing, and drew
  a3 b3 c3 d3 e3 e4 e5 e4 e3 e2, with Undo out of reach. A reload comes back to that place.
- Swipes in the 10 px margins didn't scroll either, except on the screen's leftmost pixel. Turning
  the phone upright gets out of it. It's the same at 740 and 780 by 360. From 800 px wide, the
  margins do scroll.

### For the owner to decide

1. **A pinch on the board draws a route, and doesn't zoom.** At 390 px, spreading two fingers over
   e4 in kitchen 1 drew a3 b3 c3 d3 e3 e2. Undo takes it back. The step numbers are about 7 px high
   there, so a player may well try it. Should two fingers zoom and scroll?
2. **One key in a second tab replaces a route that the first has drawn.** Open kitchen 1 in two
   tabs, click f3 in the first, and press W in the second. The first still shows its five steps, but
   after "Next kitchen" and "Previous kitchen" it has only the wait, and no Undo. It follows from a
   choice in README.md. Should the first tab's route be kept?

### What was tried

All of it was on the released site, in Chromium, and phones were its touch emulation.

- 23 games were played on three earlier versions (18addc0, 3d87223 and 7f6bf9a), and their saves
  opened on this one. The floors, replays, marks, counts, endings and tally were the same.
- A tab of each of those versions was left open beside this one, and no saved game was lost. One
  from before the cook's kitchens couldn't save after a cook's kitchen was opened, and said so.
- Tapping one spot again and again on Wait, Hint and the replay's arrows, at widths of 320 to
  1,920 px. Wait moves at 360 px, "Step forward" moves on step 12 of a new run at 375 and 390, and
  a hint's message can cover Hint. None of those cost anything.
- A double tap on "Risk the mouse", scrolled so that "Send the mouse" opens under the finger. The
  second tap is ignored at 0.3 s, and sends the mouse at 0.45 s, when the question has been showing.
- Touches that are canceled, leave the board or come two at once, and drags off the board and
  through furniture. The board never stuck. Keys after the focused button goes or is disabled.
- Copying a link over plain HTTP, dark mode, high contrast and short laptop screens.
- A save of 1.5 MB with a game in every kitchen, on a processor slowed four times. Opening the
  page took 0.6 s, and no click took longer.
