// The rules, as the player needs them.
import widgets/dialog { Dialog }
import widgets/shortcuts

import ./advice { about_piece }
import ./keys
import ./names { capitalized, piece_name }
import ./rules/bananas { crop }
import ./rules/game { dropped_a_witness, tiles_a_morning }
import ./rules/layout { Piece, dusk_sight, lantern_sight }
import ./sheets
import ./tiles { Portrait }

const samples: List<Piece> = [:stall(:mango, :south), :cloth, :tree, :lanterns]

pub view Help() {
  <Dialog class="help light" aria-label="How to play" on.close={sheets.close()}>
    <h2 tabindex="-1" autofocus>"How to play"</h2>
    <p>
      "You have {crop} bananas and one week. Each customer buys one, and your score is "
      <b>"bananas sold, less bananas stolen"</b> "."
    </p>
    <ol>
      <li>
        <b>"Morning. "</b> "Place up to {tiles_a_morning} tiles, and open the market. The slate "
        "forecasts what he'd steal tonight, after the day's sales, if you opened now and gave no "
        "answer."
      </li>
      <li>
        <b>"Evening. "</b> "The monkey chalks out a route from the roofs to the bananas, over "
        "anything that's been built. He picks the one that the fewest stallholders would see."
      </li>
      <li>
        <b>"Your answer. "</b>
        "Place one more tile, or move a piece if you haven't today. He keeps "
        "to the chalk, and drops {dropped_a_witness} bananas for each stallholder who sees him land "
        "on a perch."
      </li>
    </ol>
    <p>
      <b>"Changing your mind. "</b>
      "Tap or click the held tile in your hand to put it down, at no cost."
    </p>
    <p>
      <b>"Moving a piece. "</b>
      "Once a day, instead of one of the morning's tiles or the evening's, you may "
      "move any piece but the banana stand to a free square, or turn a stall where it stands. With "
      "nothing held, click it, drag it or tap it twice. Putting it back as it was costs nothing. "
      "In the evening, a piece that his chalk lands on can't leave its square."
    </p>
    <ul class="samples">
      for i, piece in samples key i {
        <li>
          <Portrait piece={piece}/>
          <span><b>"{capitalized(piece_name(piece))}. "</b> {about_piece(piece)}</span>
        </li>
      }
    </ul>
    <p>
      "Stallholders see a wedge {dusk_sight} squares deep, or {lantern_sight} where it's lit. They "
      "can't see him on the roofs, on their own awning or on the banana stand. Stalls and trees "
      "block the way, and shoppers must always be able to walk from the gate to the square that "
      "each stall faces."
    </p>
    <details>
      <summary>"Keys"</summary>
      <p>"Enter picks up a piece or places what you hold. A right click also turns a stall."</p>
      <shortcuts.Sheet commands={keys.commands}/>
    </details>
    <footer><button class="primary" on.click={sheets.close()}>"To market"</button></footer>
  </Dialog>
}
