# Reviews

## 2027-01-09, a second look (c88f894)

I found no wrong figure, lost week or panic. There's one bug that gets in the way of the evening's
move on a phone, two small ones, and three things for the owner to decide. The code hasn't changed
since the review below, so its findings still stand.

### What I tried

All of it was on the built page, in Chromium, with phones emulated.

- Changing my mind with a tile or a piece in hand, by touch, mouse and keys. Also a pen, Caps Lock,
  keys inside dialogs, and a held Enter on Undo and on the button that ends the turn.
- Blocked storage, storage that fills and is freed, damaged best scores, going Back to the page
  after another tab has played, and the market after 9999.
- Dark mode, high contrast, phones on their side, resizing while aiming, the accessibility tree, and
  the notes that are played, with muting and Skip.
- Chalk that never leaves the roof, and a layout built to slow his search (market 365, 15 stalls).
  Aiming there took at most 65 ms a square, and placing about 0.2 s.

I didn't listen to the sounds, or try a real screen reader, a real phone or another browser.

### Bugs, worst first

1. **Without a keyboard, a tile can't be put down, so trying one blocks the day's move.**
   - Input: on a touch screen, in market 1, open on Monday with nothing placed. Tap the shade cloth,
     and try it at B6: "It won't trouble him tonight." Now try to turn the mango stall at G3 instead.
   - Right: some tap puts the cloth down, and the stall can then be picked up. The ticket allows the
     move, and the instruction still ends "You may move a piece instead."
   - Seen: every tap on G3 gives "Not here: there's already a mango stall at G3." The cloth stays
     held after a tap on it again, on the roofs, on the line or on the panel, and Undo is disabled.
     Only Escape puts it down. A phone's player has to reload, or place the unwanted tile and undo
     it, and nothing says so. With a mouse, a second click or a right click doesn't help either.
2. **On a touch screen, picking up a tile is met with a refusal for a square that it wasn't tried on.**
   - Input: in market 1 on Monday morning, place a tree at B6 by two taps. Tap the lantern string.
   - Right: the line says what lanterns do, as it does for the first tile that's picked up. No
     square has been tapped with them, and a finger doesn't hover.
   - Seen: the line turns red, with "Not here: there's already a tree at B6." It happens after each
     placement, even in the next turn, and takes the place of the tile's description.
3. **A market number over 9999 is refused with no reason.**
   - Input: click "Market 1", type 10000, and press Enter or click Start.
   - Right: the dialog says what's allowed. The code has the sentence "Choose a number from 1 to
     9999.", and the range is given nowhere else on the page or in the README.
   - Seen: the box turns red and Start is disabled, with no words. It's the same for 0.

### For the owner to decide

- **The Undo button never puts a piece down in the evening.** The README says that Undo does. In
  market 1, open on Monday and pick up the mango stall. The button is disabled, as there's nothing
  to take back, though the U key puts the stall down. Putting it back on its square works too.
- **Small screens hide things until you scroll.** At 360 pixels wide, the results' Stolen column is
  cut through its last digit, and at 320 it's out of sight. On a phone on its side (740 by 360), the
  line is off the screen while you aim at the top rows, so refusals and "Tap again" go unseen.
- **A screen reader is given little to announce.** The README says that none was tried. The line
  under the picture is the only live region, and with nothing aimed at, it didn't change through a
  raid, a new day, its trade and the next scheme. On a quiet night, no text gives the chalk's squares.

## 2027-01-09, after the evening's move (28ee8c6)

I found no wrong figure, lost week or panic. There are three small bugs in the page, and two things
for the owner to decide.

### What I tried

All of it was on the built page, in Chromium.

- Eleven random weeks, by mouse and by touch, with moves, Undo and reloads, against a separate model
  of the README's rules. Their 1,653 previews, 83 routes, forecasts and results all agreed with it.
- Two tabs that share an evening's move, a reload in Sunday's raid, a stand that he empties, a save
  that's cut short (a new week starts), and full storage (the page says that it couldn't save).
- Odd market numbers, keys with Ctrl or Alt, a long press, and screens from 320 pixels wide.

I didn't try a screen reader, the sounds, a real phone or another browser.

### Bugs, worst first

1. **The slate shows a move that helps the monkey in the green of one that foils him.**
   - Input: case 5 of "Let me save the day's move for the evening". In market 1, turn the mango
     stall at G3 west on Monday morning, and place nothing else. On Tuesday evening, pick it up and
     turn it south.
   - Right: the new figures in "Seen by 2 → 1, so he'd steal 5 → 10" look like a loss. Everywhere
     else green means a gain, and the customers' panel shows a loss in red.
   - Seen: both are green, `rgb(158, 230, 168)`, exactly as for "Seen by 1 → 2, so he'd steal 5 → 0".
     The figures and the line are right.
2. **The line tells you to move a stall that can't be moved.**
   - Input: in market 2, place a tree at F4 on Monday morning, and open. Pick up the melon stall at
     F3, which is under his chalk, and turn it south.
   - Right: a refusal that offers only turning, since the stall can't leave its square tonight. The
     ticket asks that words which are no longer true be mended.
   - Seen: "Not here: shoppers couldn't reach the counter. Turn the melon stall, or move it." Do so,
     to C2, and it's "Not here: his chalk lands on the melon stall, so it can only be turned tonight."
3. **Turning a stall twice in a drag loses the drop.**
   - Input: in market 1 on Monday morning, drag the mango stall from G3 to G5. With the button still
     down, right-click twice at the speed of a double click, to face it north, and let go.
   - Right: it's placed at G5, as it is after one right click or two slow ones.
   - Seen: nothing is placed, and no reason is given. The stall stays in the hand, previewed at G5.

### For the owner to decide

- **His chalk pins pieces even on a quiet night.** This is part of the README's open question. In
  market 3, open on Monday with nothing placed. The instruction says "tonight is safe" and "You may
  move a piece instead", but I6, H5 and G4 all give "His chalk lands on that piece, so it can't be
  moved tonight." The ticket allows a move on quiet nights, and excepts only the banana stand. The
  README's reason is that he'd land on bare paving, but on such a night he never sets out. These
  are also the very pieces that a player would move to break his coming road.
- **The instruction can suggest answers that can't work.** The README says that this isn't promised.
  In market 3, place nothing until Saturday evening, when he goes by the unlit tree at D2 and steals
  25. It says "Face a stall at his route, or light it with lanterns." I tried a stall in every
  facing, and the lanterns, on all 63 squares. Each of the 217 that fit gave "It won't trouble him
  tonight." A player can hunt for an answer that isn't there.
