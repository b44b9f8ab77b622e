// What the chart shows for one hour, whether that's one round or several days' rounds.
import time
import ./seating { PartySize, Room, WhatIf }

// The last three count the parties of each size that could have sat together.
pub data Figures { empty_seats: Int = 0, twos: Int = 0, threes: Int = 0, fours: Int = 0 }

// Each room is taken by itself, so no party is made up from the spare seats of several rounds.
pub spec fn Figures.are_totals_of(self, rooms: [Room], what_if: WhatIf) -> Bool {
  @empty_seats == rooms.sum(room => room.empty_seats(what_if))
    and @twos == rooms.sum(room => room.parties(2, what_if))
    and @threes == rooms.sum(room => room.parties(3, what_if))
    and @fours == rooms.sum(room => room.parties(4, what_if))
}

fn Figures.add(edit self, room: Room, what_if: WhatIf) {
  @empty_seats += room.empty_seats(what_if)
  @twos += room.parties(2, what_if)
  @threes += room.parties(3, what_if)
  @fours += room.parties(4, what_if)
}

// These are totals over `rounds` rounds, both as staff found the room and with belongings cleared.
pub data HourFigures {
  key hour: time.Hour,
  rounds: Int = 0,
  seats: Int = 0,
  found: Figures = Figures {},
  cleared: Figures = Figures {},
}

pub spec fn HourFigures.are_totals_of(self, rooms: [Room], needs_own_table: Bool) -> Bool {
  @rounds == rooms.size
    and @seats == rooms.sum(room => room.seats())
    and @found.are_totals_of(rooms, WhatIf { is_cleared: false, needs_own_table })
    and @cleared.are_totals_of(rooms, WhatIf { is_cleared: true, needs_own_table })
}

pub fn HourFigures.add(edit self, room: Room, needs_own_table: Bool) {
  @rounds += 1
  @seats += room.seats()
  @found.add(room, WhatIf { is_cleared: false, needs_own_table })
  @cleared.add(room, WhatIf { is_cleared: true, needs_own_table })
}

pub spec fn finished_at(rounds: [(time.Hour, Room?)], hour: time.Hour) -> List<Room> {
  rounds.filter_map(round => if round.0 == hour { round.1 } else { none })
}

// The figures for each hour from the first to the last. An hour with no finished round is there
// too, so that the chart shows it as a gap.
pub fn by_hour(rounds: [(time.Hour, Room?)], needs_own_table: Bool) -> List<HourFigures> {
  claim every it in result {
    it.are_totals_of(finished_at(rounds, it.hour), needs_own_table)
  }

  claim every round in rounds {
    any it in result { it.hour == round.0 }
  }

  claim every at in 1..result.size { result[at].hour == result[at - 1].hour + 1 }

  hours = rounds.map(((hour, _)) => hour)
  (some(first), some(last)) = (hours.min(), hours.max()) else return []
  var all = List.filled_by(last - first + 1, at => HourFigures { hour: first + at })
  for done, round in rounds {
    invariant every at, it in all {
      it.hour == first + at
        and it.are_totals_of(finished_at(rounds[..done], it.hour), needs_own_table)
    }

    if round.1 is some(room) { all[round.0 - first].add(room, needs_own_table) }
  }

  prove every round in rounds { all[round.0 - first].hour == round.0 }
  all
}

// The finished rounds that have figures, and the number that are left out because they had no
// seats. `When` is whatever tells the rounds apart, such as their hours.
pub data Charted<When> { rounds: List<(When, Room)>, left_out: Int }

// Every average, "no table" count and row of the CSV file is made from this.
pub fn charted<When>(take finished: List<(When, Room)>) -> Charted<When> {
  claim identical(result.rounds, (old finished).filter(round => round.1.has_seats()))
  claim result.rounds.size + result.left_out == (old finished).size

  total = finished.size
  finished.retain(round => round.1.has_seats())
  left_out = total - finished.size
  Charted { rounds: finished, left_out }
}

// Out of some rounds, how many had no table for a family, as found and with belongings cleared.
pub data ShutOut { rounds: Int = 0, found: Int = 0, cleared: Int = 0 }

pub spec fn ShutOut.is_count_of(
  self,
  rooms: [Room],
  family: PartySize,
  needs_own_table: Bool,
) -> Bool {
  as_found = WhatIf { is_cleared: false, needs_own_table }
  if_cleared = WhatIf { is_cleared: true, needs_own_table }
  @rounds == rooms.size
    and @found == rooms.count(room => not room.has_table_for(family, as_found))
    and @cleared == rooms.count(room => not room.has_table_for(family, if_cleared))
}

pub fn ShutOut.add(edit self, room: Room, family: PartySize, needs_own_table: Bool) {
  spec had_table = room.has_table_for(family, WhatIf { is_cleared: false, needs_own_table })
  spec would_have = room.has_table_for(family, WhatIf { is_cleared: true, needs_own_table })
  claim @rounds == old @rounds + 1
  claim @found == old @found + (if had_table { 0 } else { 1 })
  claim @cleared == old @cleared + (if would_have { 0 } else { 1 })

  @rounds += 1
  if room.parties(family, WhatIf { is_cleared: false, needs_own_table }) == 0 { @found += 1 }
  if room.parties(family, WhatIf { is_cleared: true, needs_own_table }) == 0 { @cleared += 1 }
}

pub fn shut_out_of<When>(
  rounds: [(When, Room)],
  family: PartySize,
  needs_own_table: Bool,
) -> ShutOut {
  claim result.is_count_of(rounds.map(round => round.1), family, needs_own_table)
  claim result.cleared <= result.found <= result.rounds

  var shut_out = ShutOut {}
  for round in rounds { shut_out.add(round.1, family, needs_own_table) }

  shut_out
}
