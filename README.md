# Market With a Monkey

A tile-laying game on a canvas. You have 300 bananas and a week to sell them. Stalls, shade cloths,
trees and lantern strings bring customers, and every one of them is a foothold for the monkey.

    stet run --watch    # serves it at http://127.0.0.1:8080, and needs Node 22.15 or later
    stet test           # the page tests need Chromium
    stet prove

It's written in Stet, whose pages are experimental. It has only been tried in Chromium.

## How to play

1. **Morning.** Place up to three of your five tiles, and open the market. You get 2 customers for
   each kind of fruit, 1 for each square of shade that's joined to the banana counter, and 1 for
   each stall in lantern light. Each buys a banana.
2. **Evening.** The monkey chalks out his route from the roofs to the banana stand.
3. **Your answer.** Place one more tile, and let him try. He grabs an armful, and drops 5 for each
   stallholder who sees him. His reach and his armful grow through the week.

Your score is bananas sold, less bananas stolen. Click a tile and then a square, or drag it there.
On a touch screen, tap once to try a square and again to place. R or a right click turns a stall,
and ? lists the other keys. **Monkey's view** shows what joins up overhead. The week is saved in the
browser, and a market's number always deals the same tiles.

Where the brief was silent, I decided these:

- He keeps to the chalk, even if your answer spoils his route or opens a better one.
- A stallholder sees a wedge 2 squares deep, or 4 where it's lit, and nothing blocks the view. Only
  landings are seen, and not those on a roof, on the banana stand or in an unlit tree.
- Of two routes with equally few witnesses, he takes the one with fewer jumps.
- Shoppers buy from the square that a stall faces. Stalls and trees block their way.
- Undo takes back tiles, but not the opening of the market or a raid.
- The week ends early if the stand is emptied.

## What's proved

The rules are in site/src/rules, and `stet prove` shows that these hold for every layout and move.

- **He picks the route seen by the fewest stallholders.** No route within his reach has fewer
  witnesses than the one that he chalks, and he only gives up when there's no route at all
  (`plan` in monkey.stet, `Game.play` in game.stet). Working out who would see a given route is
  only tested.
- **He only makes jumps within his reach.** The chalked route goes from a roof to the bananas, lands
  only on roofs and pieces, and has no jump longer than that day's reach (`Game`).
- **No placement cuts shoppers off from a stall.** Every stall has a walk from the gate to its
  counter, with no diagonal steps (`Market`). The market refuses a piece only if its square is taken
  or unpaved, or some stall would have no such walk, and a refusal changes nothing (`Market.place`).
  Which squares can be walked on, and which is a stall's counter, are only tested.
- **Every banana is counted.** Sold, stolen and on display always add up to 300, and none of them
  is negative (`Bananas`).
- **The scheme comes first, and you get one tile to answer it.** Nothing is stolen until you let him
  try a route that's in chalk, and then no more than his armful (`Game.play`).

The proofs say nothing of a call that panics or never ends.

## What's only tested

- The count of customers, the size of his haul, the deal, the stars, Undo and saving.
- The tie between equally quiet routes, against a search that tries every route on small layouts.
- All that the page shows and does. The page tests play by mouse, keys and touch, read back the
  figures, and read the canvas's pixels for pieces, shade, sight, chalk and shouts.

The look of the page was checked by eye. Nobody has listened to the sounds, or tried a screen reader.

## The code

- site/src/rules has the game, with no vars or views. One search, in paths.stet, finds the
  shoppers' walks, the unbroken shade and the monkey's routes.
- site/src/art paints the canvas.
- site/src has the state (session, hand, picture and sheets) and the views.

The page uses Stet's look, icons, dialog, tooltips, shortcuts and extra/data_table. It leaves out
extra/undo, because the saved list of moves already is the history, and toasts, because a refusal
has to show while you're still aiming, in the line under the picture.
