// A day that has finished rounds: what they come to in a sentence, and their chart.
import time
import ../../share/figures { Charted }
import ../../share/furniture { Area }
import ../../share/hours { hour_name }
import ../../share/seating { Outcome, PartySize, Room, WhatIf }
import ../../src/day { HourRound }
import ./hour_chart { HourChart }
import ./room_plan { RoomPlan }
import ./what_if
import ./words { family_name, shut_out_words }

// `rounds` go from the earliest hour to the latest.
pub view DayChart(rounds: List<HourRound>, areas: List<Area>, edit wanted_hour: Int?) {
  live finished = rounds.filter_map(round => round.room.map(room => (round.hour, room)))
  live charted = figures.charted(@finished)

  // A round that isn't charted keeps its hour on the chart, with no bars.
  live hours = figures.by_hour(
    rounds.map(round => (round.hour, @charted.rounds.first_where(it => it.0 == round.hour)?.1)),
    what_if.switches.needs_own_table,
  )
  live chosen = @finished.first_where(((hour, _)) => hour == @wanted_hour)
    else most_telling(@charted, what_if.family)
    else @finished.last()

  if @chosen is some((chosen_hour, room)) {
    <div class="finding">
      <h2 class.warning={room.outcome(what_if.family, what_if.switches) is not :seated}>
        {headline(chosen_hour, room, what_if.family, what_if.switches)}
      </h2>
      if summary(@charted, what_if.family, what_if.switches.needs_own_table) is some(words) {
        <p>{words}</p>
      }
    </div>
    <what_if.Controls/>
    <HourChart hours={@hours} is_cleared={what_if.switches.is_cleared} chosen={chosen_hour}>
      view caption(column) {
        hour = column.hour
        <Caption
          hour={hour}
          round={rounds.first_where(it => it.hour == hour)}
          is_chosen={hour == chosen_hour}
          on.pick={@wanted_hour = hour}
        />
      }
    </HourChart>
    if not room.tables.is_empty() {
      <RoomPlan hour={chosen_hour} room={room} areas={areas}/>
    }
  }
}

view Caption(hour: time.Hour, round: read HourRound?, is_chosen: Bool, on.pick) {
  if round?.room is some(room) {
    <button class="plain" aria-pressed={is_chosen} on.click={on.pick()}>{hour_name(hour)}</button>
    <Flags outcome={room.outcome(what_if.family, what_if.switches)}/>
  } else {
    <span class="muted">{hour_name(hour)}</span>
    <small class="muted">
      if round is none { "No round" } else { "Unfinished" }
    </small>
  }
}

view Flags(outcome: Outcome) {
  match outcome {
    :seated => {}
    :no_seats => <span class="badge">"No seats"</span>
    :full => <span class="badge">"Full"</span>
    :scattered => <span class="badge danger">"No table"</span>
    :half_empty => {
      <span class="badge danger">"No table"</span>
      <small class="danger">"Half empty"</small>
    }
  }
}

// The emptiest hour that had no table for a family, or else the latest that had seats. It doesn't
// depend on the switches, so that flipping one compares the same hour.
fn most_telling(charted: Charted<time.Hour>, family: PartySize) -> (time.Hour, Room)? {
  as_found = WhatIf {}
  no_table =
    charted.rounds.filter(((_, room)) => room.outcome(family, as_found) is :scattered | :half_empty)
  no_table.max_by(((hour, room)) => (room.empty_seats(as_found), hour)) else charted.rounds.last()
}

fn headline(hour: time.Hour, room: Room, family: PartySize, switches: WhatIf) -> Text {
  empty = room.empty_seats(switches)
  seats = "{empty} of {room.seats().with_noun("seat", "seats")}"
  opening = if switches.is_cleared {
    "Clearing belongings at {hour_name(hour)} would have left {seats} empty"
  } else {
    "At {hour_name(hour)}, {seats} {if empty == 1 { "was" } else { "were" }} empty"
  }

  match room.outcome(family, switches) {
    :seated => "{opening}, with room for a {family_name(family)}."
    :no_seats if room.tables.is_empty() =>
      "At {hour_name(hour)}, there were no tables in the chosen areas."
    :no_seats => "At {hour_name(hour)}, every table was out of use."
    :full => "{opening}, too few for a {family_name(family)}."
    :scattered | :half_empty => "{opening}, with nowhere for a {family_name(family)} to sit."
  }
}

fn summary(charted: Charted<time.Hour>, family: PartySize, needs_own_table: Bool) -> Text? {
  if charted.rounds.is_empty() { return none }
  shut_out = figures.shut_out_of(charted.rounds, family, needs_own_table)
  shut_out_words(shut_out, charted.left_out, family)
}
