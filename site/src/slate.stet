// The monkey's slate, which states his reach, forecasts his raid and spells out his scheme.
import ./names { reach_name }
import ./panels { Figure }
import ./pointer
import ./rules/forecast { Forecast }
import ./rules/game { Entry, Game, Raid, dropped_a_witness }
import ./rules/grid { Stride, all_spots, at }
import ./rules/layout { banana_stand }
import ./rules/monkey { can_get_to, has_route }
import ./rules/week { Day }
import ./session

pub view Slate() {
  live day = session.game.day

  <section class="panel slate">
    <h2>"The monkey"</h2>
    <Reach reach={@day.reach}/>
    <p id="habits">
      "Jumps up to " <b>{reach_name(@day.reach)}</b> ". Grabs " <b>"{@day.armful} bananas"</b>
      ", and drops {dropped_a_witness} for each stallholder who sees him."
    </p>
    if session.game.raid() is some(raid) {
      <Scheme raid={raid} answered={pointer.preview?.game()?.raid() else raid}/>
    } else if session.game.phase is :evening(_) {
      <p class="news">{about_dead_end(session.game)}</p>
    } else {
      <p class="news">
        <span id="last-night">{last_night(session.game.diary.last())}</span>
        if session.forecast is some(forecast) {
          <span id="forecast">{about_forecast(forecast)}</span>
        }
        if session.game.phase == :morning and next_growth(@day) is some(later) {
          <span id="coming-reach">"From {later.title} he'll jump {reach_name(later.reach)}."</span>
        }
      </p>
    }
  </section>
}

view Scheme(raid: Raid, answered: Raid) {
  <p class="news">
    <span id="route">"From {raid.route.map(spot => spot.name()).join(" → ")}"</span>
    <span id="odds">
      "Seen by " <Figure now={raid.witnesses.size} then={answered.witnesses.size}/>
      ", so he'd steal " <Figure now={raid.stolen} then={answered.stolen} is_loss={true}/>
    </span>
  </p>
}

// For a night when his chalk stops short.
fn about_dead_end(now: Game) -> Str {
  // The player is told that nothing joins up just when that's so of the market as it stands.
  claim (result == "Nothing within his reach joins up with the bananas.")
    == not can_get_to(now.market.layout, now.day.reach, banana_stand)

  if has_route(now.market.layout, now.day.reach) {
    "There's a road to the bananas now, but he keeps to the chalk."
  } else {
    "Nothing within his reach joins up with the bananas."
  }
}

fn about_forecast(forecast: Forecast) -> Text {
  match forecast {
    :sold_out => "You'll sell out today, so there'll be no raid."
    :no_road => "Tonight he has no road."
    :raid(seen_by, stolen) => "Tonight he'd be seen by {seen_by}, and steal {stolen}."
  }
}

fn next_growth(today: Day) -> Day? { Day.all.first_where(day => day.reach > today.reach) }

fn last_night(latest: Entry?) -> Text {
  entry = latest else return "He's up on the roofs, waiting to see what you build."
  raid = entry.raid else return "There was no raid on {entry.day.title}."
  haul = if raid.stolen == 0 { "left with nothing" } else { "stole {raid.stolen}" }
  seen = if raid.witnesses.is_empty() { "nobody" } else { "{raid.witnesses.size}" }
  "On {entry.day.title} he was seen by {seen}, and {haul}."
}

// A dot for each square that he could jump to from the middle.
view Reach(reach: Stride) {
  middle = at(2, 2)

  <svg class="reach" viewBox="-0.5 -0.5 5 5" aria-hidden="true">
    for spot in all_spots() key spot {
      if not spot.is_paved() or spot.column > 4 or spot.row > 4 { continue }
      <circle
        cx={spot.column}
        cy={spot.row}
        r="0.3"
        class.monkey={spot == middle}
        class.within={spot != middle and middle.is_within(reach, spot)}
      />
    }
  </svg>
}
