# Market With a Monkey

A tile-laying game on a canvas. You have 300 bananas and a week to sell them. Stalls, shade cloths,
trees and lantern strings bring customers, and every one of them is a foothold for the monkey.

    stet run --watch     # serves it at http://127.0.0.1:8080, and needs Node 22.15 or later
    stet test --scripts  # the page tests need Chromium, and the script Python 3.10 or later
    stet prove

It's written in Stet, whose pages are experimental. It has only been tried in Chromium.

## How to play

1. **Morning.** Place up to three of your five tiles, and open the market. One of the three may be a
   move of a standing piece instead. You get 2 customers for each kind of fruit, 1 for each square
   of shade that's joined to the banana counter, and 1 for each stall in lantern light. Each buys a
   banana. The slate forecasts tonight's raid.
2. **Evening.** The monkey chalks out his route from the roofs to the banana stand.
3. **Your answer.** Place one more tile, or move a piece if you haven't today, and let him try. He
   grabs an armful, and drops 5 for each stallholder who sees him. His reach and his armful grow
   through the week.

Your score is bananas sold, less bananas stolen, and stars come at 120, 200 and 250. Click a tile
and then a square, or drag it there. On a touch screen, tap once to try a square and again to place.
With nothing held, a click, a drag, Enter or a second tap picks up a standing piece. R or a right
click turns a stall, and ? lists the other keys. **Monkey's view** shows what joins up overhead. The
week is saved in the browser, and a market's number always deals the same tiles.

The owner has settled these:

- **Once a day, any piece but the banana stand may be moved** to a free square, or a stall turned
  where it stands. That uses a placement, and no tile. Only the finished layout is judged, with the
  old square empty, and it's refused for a tile's reasons, in a tile's words. Leaving a piece exactly
  as it was costs nothing.
- **The day's move can be saved for the evening,** quiet nights included, where it uses the one
  placement. He doesn't plan again, and is seen by whoever is watching after the move. While both
  are unused, the instruction ends "You may move a piece instead."
- **A piece under his chalk can't leave its square that evening,** quiet nights included, and the
  line says why. A stall there can still be turned.
- **If a piece can't be picked up, the line says why.** That the day's move has gone comes before
  having no placement left. Nothing can be picked up while customers are served, during the raid, or
  once the week is over, and then that's the reason given, even if the day's move has gone too.
- **Until a piece is placed, nothing has changed.** It shows faded on its old square, and the
  previews show the market after the move. A stall starts with the facing that it had. Picking up a
  tile, Undo or a change of turn puts it down.
- **The forecast is exactly what happens if you open at once and give no answer.** It counts the
  day's sales first, and doesn't give away his route. It says that you'll sell out, or else that he
  has no road, or else how many would see him and what he'd steal.
- **In the morning, the line for a tile or a move adds the first of these that's true:** it
  completes a road, it breaks his road, or he'd steal so many less or more. No raid counts as 0.
- **In the evening, a move's line ends as a tile's does,** unless he'd steal more, and then it says
  how many more. The slate previews it as it does a tile, with a gain in green, and fewer witnesses
  or more stolen in red.
- **The evening's tile always has somewhere to go.** If, as an evening begins, no tile in your hand
  fits on any square in any facing, a spare lantern string goes in the hand's first empty place.
  It's an ordinary tile, uses the evening's one placement, and isn't carried to the next day. Quiet
  nights are no different. If any tile fits, however useless, there's no spare.
- **The evening's warning that a tile completes a road goes by tomorrow's reach.** It comes just
  when he'd have a road tomorrow with the tile, and none without it, so never on Sunday evening. The
  morning's warning, the slate and Monkey's view go by today's reach.
- **He can be shut out on any night,** but after Tuesday that takes a move before he plans, since
  every opening has a road at Wednesday's reach.
- **The evening's instruction names a stall, or lanterns, just when one in your hand can save
  bananas tonight,** on some square where it fits, in some facing. If neither can, it says that none
  of your tiles can trouble him. If he'd steal nothing anyway, it says so instead. It says why a
  spare is there.
- **Whatever you pick up can be put down by touch alone, or by mouse alone, with nothing spent.** A
  tap or a click on the held tile in your hand puts it down, and a piece goes back as it stood. A
  double click on a tile that isn't held picks it up, and a held tile can be dragged.
- **On a touch screen, a tile is placed only where you've tried it since picking it up.** One that's
  picked up by touch starts over no square, so the line describes it, and the next tap only tries
  it.
- **A tile that's held over a taken square is refused,** and the line says what's there.
- **At night the row and column labels are easy to read,** and so are the corner marks of the square
  that you aim at. No line of sight covers a landing's number.
- **From 320 pixels wide up, the page and all four columns of the results show whole,** with no
  sideways scrolling.
- **A saved week always opens with the layout and bananas that it had.**

Where the brief was silent, I decided these:

- He keeps to the chalk, even if your answer spoils his route or opens a better one.
- A stallholder sees a wedge 2 squares deep, or 4 where it's lit, and nothing blocks the view. Only
  landings are seen, and not those on a roof, on the banana stand or in an unlit tree.
- Of two routes with equally few witnesses, he takes the one with fewer jumps.
- Shoppers buy from the square that a stall faces. Stalls and trees block their way.
- Undo takes back tiles and moves, but not the opening of the market or a raid.
- The week ends early if the stand is emptied.
- The results come up as the week ends, unless another dialog is open. Their buttons wait a second.
- Monkey's view is drawn in place of the chalk, so it turns itself off when a new scheme is chalked.
- Tabs share one week. In a tab that has missed another's play, the next action only catches it up.
  So does starting a new week. A held tile is put down when the turn changes, in whichever tab.
  A piece is also put down if another tab takes it away, or leaves no move to make.
- Undo takes back the last placement as well as putting a piece down. A held tile stays in the hand.
- The slate's forecast is of the market as it stands, and not of what's being tried. A road that's
  completed or broken is reported even on a day that will sell out.
- A double click or a held Enter counts once, so it doesn't pick up what it has just placed or
  put down. Taps are counted one by one, however quick, so two on a tile pick it up and put it down.
- After a night with no raid, the next turn can't be ended for half a second.

## What's proved

The rules are in site/src/rules, and `stet prove` shows that those below hold for every layout and
action. An action is placing a tile, moving a piece, opening the market or ending the evening.
Beside the rules, proofs/game.stet says
exactly what each action does.

**The proofs stop short of the screen.** They cover the rules, and some of the answers that the page
works out from them. It's only tested that the page rebuilds the right game from its saved actions,
turns your click into the right action, and shows those answers in the line under the picture, the
slate, the instruction, the results and the canvas.

- **He picks the route seen by the fewest stallholders.** When he chalks it, no route within his
  reach has fewer witnesses, or as many witnesses and fewer jumps. He only gives up when there's no
  route at all (`plan`, `Game.play`). The witnesses are just those who'd see one of his landings, by
  the wedge, light and hiding places above, and each counts once (`witnesses`, `would_see`,
  `Layout.is_in_view`).
- **He only makes jumps within his reach.** Whatever he chalks starts on a roof, lands only on roofs
  and pieces, and has no jump longer than that day's reach, whatever tile or move answers it (`Game`,
  `Spot.is_within`). That goes for chalk that stops short too, which gets as near to the bananas as
  he could when he drew it.
- **No tile or move cuts shoppers off from a stall.** Every stall has a walk from the gate to the
  square that it faces, round all stalls and trees and with no diagonal steps (`Market`). The market
  refuses a piece only if its square is taken or unpaved, or some stall would have no such walk, and
  it gives the true reason (`Market.place`).
- **Every banana is counted.** Sold, stolen and on display always add up to 300, none of them is
  negative, and the days' sales and thefts add up to the same totals (`Bananas`, `Game`). Bananas are
  sold only as the market opens, one to each customer while they last (`Game.play`).
- **Customers come for variety, unbroken shade and lantern light,** in the numbers above, and no
  fruit, square or stall counts twice (`crowd_for`, `unbroken_shade`).
- **The scheme comes first, and you get one tile or move to answer it.** Every evening begins with
  one placement, and a tile in your hand that fits somewhere (`Game`). You get a spare just when
  nothing else in your hand fits. No answer changes his route, and nothing is stolen until you let
  him try it. He tries it once, and takes his armful, or what's left, less 5 for each who sees him
  after your answer (`Game.play`, `Game.raid`). A cloth or lanterns fit on any free square
  (`overhead_pieces_fit`).
- **Every action that the rules allow is accepted, and does only what it says.** Placing a tile adds
  just that tile, and only tiles and moves change the layout. A refused action changes nothing, and
  no action crashes or hangs (`Game.play`). Undo drops just the last action, and only if it's a tile
  or a move (`History.undo`).
- **A move takes one piece to another square, or turns it, at most once a day.** It never adds or
  loses a piece, or touches the banana stand. It uses one of the morning's or the evening's
  placements, and no tile. It's judged as a tile would be with the old square empty, except that it
  can't take a piece from under his chalk (`Game.play`). A reason that the rules give for not
  picking a piece up is a true one (`Game.hindrance_at`). That nothing can be picked up while
  customers are served, or during the raid, is only tested.
- **A preview is what the tile or move would do,** or else the true reason that it's refused
  (`preview_of`, `preview_of_move`). After an evening's move, he steals just what its preview said
  (`move_preview_comes_true`).
- **The forecast is exactly what happens if you open at once and give no answer:** the stand sells
  out, or his chalk stops short, or just that many see him and he steals just that many
  (`forecast_comes_true`).
- **The sentences about the monkey are true.** The warning of a completed road comes just when the
  rules above say (`about_monkey`). With a route in chalk, the evening's sentence gives just what's
  saved or lost (`about_haul`). "Nothing within his reach joins up" is said just when that's so
  (`about_dead_end`). The morning's other sentences are chosen by the rule above (`about_tonight`),
  but that the chosen one is used is only tested. So is the rest of the line, including its change
  in customers.
- **What's worked out for the picture agrees with the rules:** the route and witnesses in chalk, a
  stallholder's wedge, the shade, and the perches, counts and jumps in Monkey's view (`in_chalk`,
  `marks_at`, `scene_of`, `monkeys_view`).
- **The evening's suggestion names a stall, or lanterns, just when one in your hand can save bananas
  tonight.** It says that he'll leave with nothing just when he would, and otherwise that no tile
  can trouble him just when none can, cloths and trees included (`about_answer`). A tile counts as
  saving bananas just when he'd really steal fewer once it's placed (`saving_comes_true`). The words
  before and after the suggestion, such as the offer of a move, are only tested.

The compiler also checks that the page saves nothing but through `change_week`, `record_score` and
the sound's switch (app.stet). That a tab can't overwrite play that it has missed is only tested.

The proofs show that the search for his route ends, but not how long it takes. They rule out a crash
only in an action, its preview and the forecast. Those about the chalk and Monkey's view rest on
Stet's experimental model of a page, and so does the proof that the line is given an up-to-date
forecast.

## What's only tested

- Each day's reach and armful, which tiles are dealt, the score and the stars.
- That the three openings keep the market's rules, which is also checked each time that one is set
  up, and that each has a road by Wednesday.
- That a saved or undone list of actions replays to the same game, against a model that keeps whole
  games. Five sample saves, three of them from before moves, and a week's deal are pinned, since
  saves depend on them.
- All that the page shows and does, and two tabs on one week. The page tests play by mouse, keys and
  touch, move pieces, answer each of the seven evenings, read back the figures, and read the
  canvas's pixels for pieces, shade, light, sight, corner marks, chalk and shouts. They also try
  presses that are doubled, held or late.
- That one finger or one mouse can put down every tile and piece, and that a tap places a tile only
  where it was tried (gestures.tests).
- That each screen fits 16 widths from 320 pixels up, in Chromium (widths.tests).
- That a changing figure is green for a gain and red for a loss, with a contrast of at least 4.5. A
  page test can't read a style, so test/figure_colors.py asks Chromium.

The counts in Monkey's view, the landings' numbers, the night's row labels and the street's captions
are read off the pixels too (reader.tests). That knows a digit by its shape, but a word only by its
length, so a caption's spelling is tested as text, and the column labels only for their contrast.

Aiming costs one search for his route each time that the square changes. Measured by hand, that's
about 20 ms in the hardest market that I could find, with 15 stalls, and far less in a usual one.
The evening's suggestion tries every square, and took about 5 ms, even in a market that's walled in.

The look of the page was checked by eye. Nobody has listened to the sounds, or tried a screen reader.

## The code

- site/src/rules has the game, with no vars or views. One search, in paths.stet, finds the
  shoppers' walks, the unbroken shade and the monkey's routes.
- site/src/art paints the canvas.
- site/src has the state (session, hand, picture and sheets) and the views.

The page uses Stet's look, icons, dialog, tooltips, shortcuts and extra/data_table. It leaves out
extra/undo, because the saved list of actions already is the history, and toasts, because a refusal
has to show while you're still aiming, in the line under the picture.
