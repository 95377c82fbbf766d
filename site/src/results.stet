// The end of the week, and the way into the next one.
import fields
import icons { Icon }
import extra/data_table { column }
import widgets/dialog { Dialog }

import ./hand
import ./rules/game { Entry }
import ./rules/rating { star_scores, stars_for, verdict }
import ./rules/week { MarketNumber }
import ./session
import ./sheets

fn start(number: MarketNumber) {
  if not session.start(number) { return }
  hand.put_down()
  sheets.close()
}

pub view Results() {
  live number = session.game.number
  live count = session.game.bananas
  live stars = stars_for(@count.score())
  var is_new = true

  // The results come up unasked, so a press at first was meant for the raid. For the same reason,
  // the focus doesn't start on a button.
  task settle {
    await sleep(1s)
    @is_new = false
  }

  <Dialog class="results light" aria-label="The week's results" on.close={sheets.close()}>
    <div class="stars" role="img" aria-label="{@stars} of 3 stars">
      for i, needed in star_scores key i {
        <span class.earned={i < @stars}><Icon name={icons.star}/>"{needed}"</span>
      }
    </div>
    <h2 tabindex="-1" autofocus>"You scored {@count.score()}"</h2>
    <p>{verdict(@stars)}</p>
    <p id="sum">
      "{@count.sold} sold, less {@count.stolen} stolen, with {@count.on_display} still on display. "
      "Your best at market {@number} is {session.best_at(@number) else @count.score()}."
    </p>
    <Diary entries={session.game.diary}/>
    <footer class="buttons">
      <button disabled={@is_new} on.click={start(@number)}>"Play this market again"</button>
      <button
        class="primary"
        disabled={@is_new}
        on.click={start(MarketNumber.of(@number + 1) else 1)}
      >
        "Next market"
      </button>
    </footer>
  </Dialog>
}

data DiaryRow { day: Text, sold: Int, seen_by: Text, stolen: Int }
DiaryRow is fields.Fields

fn row_for(entry: Entry) -> DiaryRow {
  DiaryRow {
    day: entry.day.title,
    sold: entry.sold,
    seen_by: entry.raid.map(raid => "{raid.witnesses.size}") else "no raid",
    stolen: entry.raid?.stolen else 0,
  }
}

view Diary(entries: List<Entry>) {
  live columns = [
    column("day", "Day", sortable: false),
    column("sold", "Sold", sortable: false),
    column("seen_by", "Seen by", sortable: false, numeric: true),
    column("stolen", "Stolen", sortable: false),
  ]
  live rows = entries.map(entry => row_for(entry))

  // A week is one page, and only a table that's in pages sizes its columns by what's in them.
  live table = data_table.table(@rows, row => row.day, @columns)

  <data_table.Table table={@table} label="Day by day" cards={false}/>
}

pub view ChooseMarket() {
  var number: MarketNumber? = session.game.number

  <Dialog class="light" aria-label="Choose a market" on.close={sheets.close()}>
    <form on.submit={start(@number else return)}>
      <h2>"Start a new week"</h2>
      <p>"A number always deals the same square and tiles, so a friend can play yours."</p>
      <label>"Market number" <input inputmode="numeric" value={edit @number}/></label>
      if @number.map(chosen => session.best_at(chosen)) is some(some(best)) {
        <p>"Your best there is {best}."</p>
      }
      if session.is_under_way {
        <p class="danger">"This gives up the week that you're playing."</p>
      }
      <footer>
        <button type="button" on.click={sheets.close()}>"Cancel"</button>
        <button class="primary" disabled={@number is none}>"Start"</button>
      </footer>
    </form>
  </Dialog>
}
