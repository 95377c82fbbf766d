# Reviews

## 2027-01-09, after the evening's move (28ee8c6)

I found no wrong figure, lost week or panic. There are three small bugs in the page, and two things
for the owner to decide.

### What I tried

All of it was on the built page, in Chromium.

- Eleven random weeks, by mouse and by touch, with moves, Undo and reloads, against a separate model
  of the README's rules. Their 1,653 previews, 83 routes, forecasts and results all agreed with it.
- Two tabs that share an evening's move, a reload in Sunday's raid, a stand that he empties, a save
  that's cut short (a new week starts), and full storage (the page says that it couldn't save).
- Odd market numbers, keys with Ctrl or Alt, a long press, and screens from 320 pixels wide.

I didn't try a screen reader, the sounds, a real phone or another browser.

### Bugs, worst first

1. **The slate shows a move that helps the monkey in the green of one that foils him.**
   - Input: case 5 of "Let me save the day's move for the evening". In market 1, turn the mango
     stall at G3 west on Monday morning, and place nothing else. On Tuesday evening, pick it up and
     turn it south.
   - Right: the new figures in "Seen by 2 → 1, so he'd steal 5 → 10" look like a loss. Everywhere
     else green means a gain, and the customers' panel shows a loss in red.
   - Seen: both are green, `rgb(158, 230, 168)`, exactly as for "Seen by 1 → 2, so he'd steal 5 → 0".
     The figures and the line are right.
2. **The line tells you to move a stall that can't be moved.**
   - Input: in market 2, place a tree at F4 on Monday morning, and open. Pick up the melon stall at
     F3, which is under his chalk, and turn it south.
   - Right: a refusal that offers only turning, since the stall can't leave its square tonight. The
     ticket asks that words which are no longer true be mended.
   - Seen: "Not here: shoppers couldn't reach the counter. Turn the melon stall, or move it." Do so,
     to C2, and it's "Not here: his chalk lands on the melon stall, so it can only be turned tonight."
3. **Turning a stall twice in a drag loses the drop.**
   - Input: in market 1 on Monday morning, drag the mango stall from G3 to G5. With the button still
     down, right-click twice at the speed of a double click, to face it north, and let go.
   - Right: it's placed at G5, as it is after one right click or two slow ones.
   - Seen: nothing is placed, and no reason is given. The stall stays in the hand, previewed at G5.

### For the owner to decide

- **His chalk pins pieces even on a quiet night.** This is part of the README's open question. In
  market 3, open on Monday with nothing placed. The instruction says "tonight is safe" and "You may
  move a piece instead", but I6, H5 and G4 all give "His chalk lands on that piece, so it can't be
  moved tonight." The ticket allows a move on quiet nights, and excepts only the banana stand. The
  README's reason is that he'd land on bare paving, but on such a night he never sets out. These
  are also the very pieces that a player would move to break his coming road.
- **The instruction can suggest answers that can't work.** The README says that this isn't promised.
  In market 3, place nothing until Saturday evening, when he goes by the unlit tree at D2 and steals
  25. It says "Face a stall at his route, or light it with lanterns." I tried a stall in every
  facing, and the lanterns, on all 63 squares. Each of the 217 that fit gave "It won't trouble him
  tonight." A player can hunt for an answer that isn't there.
