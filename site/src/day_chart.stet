// A day that has finished rounds: what they come to in a sentence, and their chart.
import time
import ../../share/figures
import ../../share/furniture { Area }
import ../../share/hours { hour_name }
import ../../share/seating { Outcome, PartySize, Room, WhatIf }
import ../../src/day { HourRound }
import ./hour_chart { HourChart }
import ./room_plan { RoomPlan }
import ./what_if
import ./words { family_name, shut_out_words }

pub view DayChart(rounds: List<HourRound>, areas: List<Area>, edit wanted_hour: Int?) {
  live hours =
    figures.by_hour(rounds.map(it => (it.hour, charted_room(it))), what_if.switches.needs_own_table)
  live chosen = rounds.first_where(it => it.hour == @wanted_hour and it.room is not none)
    else most_telling(rounds, what_if.family)

  if @chosen is some(chosen) and chosen.room is some(room) {
    <div class="finding">
      <h2 class.warning={room.outcome(what_if.family, what_if.switches) is not :seated}>
        {headline(chosen.hour, room, what_if.family, what_if.switches)}
      </h2>
      if summary(rounds, what_if.family, what_if.switches.needs_own_table) is some(words) {
        <p>{words}</p>
      }
    </div>
    <what_if.Controls/>
    <HourChart hours={@hours} is_cleared={what_if.switches.is_cleared} chosen={chosen.hour}>
      view caption(column) {
        hour = column.hour
        <Caption
          hour={hour}
          round={rounds.first_where(it => it.hour == hour)}
          is_chosen={hour == chosen.hour}
          on.pick={@wanted_hour = hour}
        />
      }
    </HourChart>
    if not room.tables.is_empty() {
      <RoomPlan hour={chosen.hour} room={room} areas={areas}/>
    }
  }
}

view Caption(hour: time.Hour, round: read HourRound?, is_chosen: Bool, on.pick) {
  if round?.room is some(room) {
    <button class="plain" aria-pressed={is_chosen} on.click={on.pick()}>{hour_name(hour)}</button>
    <Flags outcome={room.outcome(what_if.family, what_if.switches)}/>
  } else {
    <span class="muted">{hour_name(hour)}</span>
    <small class="muted">
      if round is none { "No round" } else { "Unfinished" }
    </small>
  }
}

view Flags(outcome: Outcome) {
  match outcome {
    :seated => {}
    :no_seats => <span class="badge">"No seats"</span>
    :full => <span class="badge">"Full"</span>
    :scattered => <span class="badge danger">"No table"</span>
    :half_empty => {
      <span class="badge danger">"No table"</span>
      <small class="danger">"Half empty"</small>
    }
  }
}

// A round only has figures if it's finished, and found a table in use.
fn charted_room(round: HourRound) -> Room? {
  room = try round.room
  if room.has_seats() { room } else { none }
}

// The emptiest hour that had no table for a family, or else the latest that's finished, with seats
// if any has them. It doesn't depend on the switches, so that flipping one compares the same hour.
fn most_telling(rounds: [HourRound], family: PartySize) -> HourRound? {
  rounds.max_by(round => {
    room = round.room else return (-2, round.hour)
    if not room.has_seats() { return (-1, round.hour) }
    is_shut_out = room.outcome(family, WhatIf {}) is :scattered | :half_empty
    (if is_shut_out { room.empty_seats(WhatIf {}) } else { 0 }, round.hour)
  })
}

fn headline(hour: time.Hour, room: Room, family: PartySize, switches: WhatIf) -> Text {
  empty = room.empty_seats(switches)
  seats = "{empty} of {room.seats().with_noun("seat", "seats")}"
  opening = if switches.is_cleared {
    "Clearing belongings at {hour_name(hour)} would have left {seats} empty"
  } else {
    "At {hour_name(hour)}, {seats} {if empty == 1 { "was" } else { "were" }} empty"
  }

  match room.outcome(family, switches) {
    :seated => "{opening}, with room for a {family_name(family)}."
    :no_seats if room.tables.is_empty() =>
      "At {hour_name(hour)}, there were no tables in the chosen areas."
    :no_seats => "At {hour_name(hour)}, every table was out of use."
    :full => "{opening}, too few for a {family_name(family)}."
    :scattered | :half_empty => "{opening}, with nowhere for a {family_name(family)} to sit."
  }
}

fn summary(rounds: [HourRound], family: PartySize, needs_own_table: Bool) -> Text? {
  rooms = rounds.filter_map(round => charted_room(round))
  if rooms.is_empty() { return none }
  left_out = rounds.count(round => round.room is not none) - rooms.size
  shut_out_words(figures.shut_out_of(rooms, family, needs_own_table), left_out, family)
}
