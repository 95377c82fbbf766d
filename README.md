# Market With a Monkey

This is a tile-laying game that you play in a browser. You have 300 bananas and a week to sell them.
Stalls, shade cloths, trees and lantern strings bring customers, but each one is also a foothold for
a monkey, who raids the banana stand at night.

It's written in Stet, whose pages are experimental. To play, run the first command, and open
http://127.0.0.1:8080.

    stet run --watch     # needs Node 22.15 or later
    stet test --scripts  # needs Chromium, and Python 3.10 or later
    stet prove

## A first day

The game opens on Monday morning in market 1. Columns run from A to I, and rows from 1 to 7. Your
*hand* of tiles is beside the picture, with the *instruction* above it and the monkey's *slate*
below. The *line* under the picture describes whatever you point at.

1. The slate says "Tonight he'd be seen by 1, and steal 5."
2. Click a tree in your hand, and point at F6. The line says "Tree at F6: +2 customers a day." Click
   there to plant it.
3. Click **Open the market**, and 8 customers each buy a banana.
4. The monkey chalks out his route: "From the west roofs → A3 → B4 → C5 → D5 → E4".
5. Click the lime stall, and point at B2. The line says "Lime stall at B2: +2 customers a day. It
   saves 5 bananas tonight." Click there to place it.
6. Click **Let him try**. On Tuesday morning the slate says "On Monday he was seen by 2, and left
   with nothing." You have sold 8 bananas, and have 292 on display.

## The rules

### The week

Each morning you get five new tiles and three *placements*. A placement puts down a tile, or moves a
standing piece. Then you open the market, and each customer buys one banana while they last. In the
evening the monkey chalks his route, and you get one more placement before you let him try it.

The week ends after Sunday night, or as soon as the stand is empty. Your score is bananas sold, less
bananas stolen, and stars come at 120, 200 and 250. Markets are numbered from 1 to 9999, and a
number always gives the same opening layout and tiles.

### Pieces and customers

A cloth shades its own square, and a tree the four beside it. Lanterns light their own square and
the eight around it. You get 2 customers for each kind of fruit, 1 for each square of shade that's
joined to the banana counter, and 1 for each lit stall.

Shoppers buy from the square that a stall faces, which is its counter. They walk there from the gate
at E7, round stalls and trees, with no diagonal steps. A piece is refused if its square is taken, or
if it would cut shoppers off from a stall, so a cloth or lanterns fit on any free square.

If no tile in your hand fits on any square in any facing as an evening begins, a spare lantern
string goes in the hand's first empty place. Any tile that fits, however useless, means no spare.
The spare is an ordinary tile, so it uses the evening's placement and is gone the next day.

### The monkey

|                   | Mon | Tue | Wed | Thu | Fri | Sat | Sun |
|-------------------|-----|-----|-----|-----|-----|-----|-----|
| Reach, in squares | 1½  | 1½  | 2   | 2   | 2   | 2½  | 2½  |
| Armful of bananas | 10  | 15  | 15  | 20  | 20  | 25  | 25  |

He starts on a roof, and jumps between roofs and pieces that are within his reach. He picks the
route that the fewest stallholders would see, and of those, one with the fewest jumps. He keeps to
the chalk, even if your answer spoils it or opens a better route. He grabs his armful, or what's
left, and drops 5 for each stallholder who sees him once your answer is in place.

A stallholder sees a wedge 2 squares deep, or 4 where it's lit, and nothing blocks the view. Only
landings are seen, and not those on a roof, on the banana stand or in an unlit tree.

If he has no route, his chalk goes as near to the bananas as he can get, and the night is *quiet*.
There's no raid, but the evening's other rules still hold. He can be shut out on any night, though
after Tuesday that takes a move before he plans, since every opening has a road by Wednesday.

### Moving a piece

Once a day, in the morning or the evening, you may move any piece but the banana stand to a free
square, or turn a stall where it stands. That uses a placement and no tile. Only the finished layout
is judged, with the old square empty, and it's refused for a tile's reasons, in a tile's words. A
piece under his chalk can't leave its square that evening, though a stall there can be turned.

Nothing can be picked up while customers are served, during the raid, or once the week is over. When
a piece won't come up, the line says why. Those three reasons come before having moved already,
which comes before having no placement left.

### Picking up, placing and putting down

Click a tile and then a square, or drag it there, even if it's held already. With nothing held, a
click, a drag, Enter or a second tap picks up a standing piece. R or a right click turns a stall,
and ? lists the other keys. A standing stall starts with the facing that it had, and a tile with the
facing that the last tile had.

On a touch screen, one tap tries a square and a second places there, so a tile is only placed where
you've tried it since picking it up. A tile that's picked up by touch starts over no square.

Nothing changes until you place what you hold. Meanwhile a piece shows faded on its old square, and
the previews show the market as it would be. Putting down costs nothing, and touch alone or a mouse
alone can do it: tap or click the held tile in your hand, or put a piece back as it stood. Escape
also puts down what you hold, and so does picking up another tile, or a change of turn in any tab.

A double click or a held Enter counts once, so it doesn't pick up what it has just placed or put
down. Taps count one by one, however quick, so two on a tile pick it up and put it down.

### Undo

Undo takes back your last tile or move, but never the opening of the market or a raid. It also puts
down a standing piece that you hold, while a held tile stays held. The button is disabled when
there's nothing to take back, and then only its key, U, puts a piece down.

### What the page tells you

**The slate** has a forecast each morning, of exactly what happens if you open at once and give no
answer. It counts the day's sales first, ignores what you're only trying, and doesn't give away his
route. It says that you'll sell out, or else that he has no road, or else how many would see him and
what he'd steal. In the evening it previews your tile or move, with a gain in green, and fewer
witnesses or more stolen in red.

**The line** describes a held tile that's over no square. Over a square, it says why a tile or move
is refused, naming any piece that's there, or else gives the change in customers. In the morning it
adds the first of these that's true: it completes a road, it breaks his road, or he'd steal so many
less or more. No raid counts as 0, and a road is reported even on a day that will sell out. With a
route in chalk, it adds what you'd save, how many more he'd steal, or that it won't trouble him.

In the evening, the warning of a completed road comes just when he'd have a road at tomorrow's reach
with the tile or move, and none without it, so never on Sunday evening. The morning's warning, the
slate and Monkey's view go by today's reach.

**The instruction** for a route in chalk names a stall, or lanterns, just when one in your hand can
save bananas tonight, on some square where it fits. Otherwise it says that he'd steal nothing
anyway, or that none of your tiles can trouble him. On any evening it says why a spare is there, and
ends "You may move a piece instead." while the placement and the day's move are both unused.

**Monkey's view** shows what joins up overhead. It's drawn in place of the chalk, so it turns itself
off when a new scheme is chalked.

### The screen

The results come up as the week ends, unless another dialog is open, and their buttons wait a
second. After a quiet night, the next turn can't be ended for half a second.

At night the row and column labels and the aimed square's corner marks stay easy to read, and no
line of sight covers a landing's number. From 320 pixels wide up, the page and all four columns of
the results show whole, with no sideways scrolling.

### Saving

The week and your best scores are saved in the browser, and a saved week always opens with the
layout and bananas that it had. Tabs share one week. In a tab that has missed another's play, the
next action, or starting a new week, only catches it up. A piece that you hold is put down if
another tab takes it away, or leaves no move to make.

## Known limits

- "Turn the melon stall, or move it" is said even of a stall under his chalk, which can't move.
- Two quick right clicks during a drag lose the drop, and the stall stays held.
- A market number outside 1 to 9999 turns the box red and disables Start, but no words say why.
- On a phone held sideways, the line is off the screen while you aim at the top rows.
- A screen reader is told little. Only the line is announced, so a raid or a new day isn't, and no
  text gives a quiet night's chalk.

## What's proved

An *action* is placing a tile, moving a piece, opening the market or ending the evening.
`stet prove` shows the following for every layout and action.

- Every action that the rules allow is accepted, and does just what site/src/rules/proofs/game.stet
  says, which covers placements, moves, the spare, sales and the raid. Any other changes nothing,
  and no action crashes or hangs (`Game.play`). Undo drops only the last tile or move
  (`History.undo`).
- His chalk keeps within his reach, whatever answers it. When he draws it, no route has fewer
  witnesses, or as many and fewer jumps, and he stops short only if there's no route (`plan`,
  `Game`). His witnesses are just those who'd see a landing, each counted once (`witnesses`).
- Shoppers can always walk to every stall, and the rules refuse only for a true reason (`Market`,
  `Game.hindrance_at`). Every evening begins with a tile that fits somewhere (`Game`).
- Customers come in the numbers above (`crowd_for`). Sold, stolen and on display always add up to
  300, and agree with the days' figures (`Bananas`, `Game`).
- A preview is what the tile or move would do (preview.stet), and the forecast comes true
  (forecast.stet).
- The warning of a completed road, the evening's bananas saved or lost, the suggested tiles and a
  quiet night's "Nothing within his reach joins up" are each chosen just when they're true
  (`about_monkey`, `about_answer`, `about_dead_end`).
- What's worked out for the chalk, a stallholder's wedge, the shade and Monkey's view agrees with
  the rules (`in_chalk`, `marks_at`, `scene_of`, `monkeys_view`).

The proofs stop short of the screen, and those about the page rest on Stet's experimental model of
one. They rule out a crash only in an action, its preview and the forecast, and don't cover speed.

## What's only tested

- Each day's reach and armful, the deal, the score and the stars are only tested. So is that each
  opening has a road by Wednesday. That an opening keeps the market's rules is checked each time.
- That a saved or undone week replays to the same game is tested against a model that keeps whole
  games. Sample saves and a week's deal are pinned, since players' saves depend on them.
- All that the page shows and does is only tested, including the rest of its sentences, picking up
  and putting down, and two tabs on one week. The tests play by mouse, keys and touch, read the
  canvas's pixels, and try 16 widths. test/figure_colors.py asks Chromium for the figures' colors.

The look was checked by eye. Nobody has listened to the sounds, or tried a screen reader, a real
phone or any browser but Chromium.

## The code

- site/src/rules has the game, with no vars or views. A week is saved as its list of actions, and
  replayed. One search, in paths.stet, finds the walks, the unbroken shade and his routes.
- site/src/art paints the canvas.
- site/src has the state and the views. session.stet has the week, hand.stet what's held, and
  pointer.stet the aim. The line's words are in advice.stet, and the instruction's and the slate's
  in instruction.stet and slate.stet.

The spec functions, the numbers in claims and the tests' slow models repeat the code on purpose, so
that one slip can't change both. Keep them apart from it.

The page uses Stet's look, icons, dialog, tooltips, shortcuts and extra/data_table. It leaves out
extra/undo, because the saved list of actions already is the history, and toasts, because a refusal
has to show in the line while you're still aiming.
