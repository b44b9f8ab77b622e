// What the chart shows for one hour, whether that's one round or several days' rounds.
import time
import ./seating { PartySize, Room, WhatIf }

// The last three count the parties of each size that could have sat together.
pub data Figures { empty_seats: Int = 0, twos: Int = 0, threes: Int = 0, fours: Int = 0 }

fn Figures.add(edit self, room: Room, what_if: WhatIf) {
  @empty_seats += room.empty_seats(what_if)
  @twos += room.parties(2, what_if)
  @threes += room.parties(3, what_if)
  @fours += room.parties(4, what_if)
}

// These are totals over `rounds` rounds, both as staff found the room and with belongings cleared.
pub data HourFigures {
  key hour: time.Hour,
  rounds: Int = 0,
  seats: Int = 0,
  found: Figures = Figures {},
  cleared: Figures = Figures {},
}

pub fn HourFigures.add(edit self, room: Room, needs_own_table: Bool) {
  @rounds += 1
  @seats += room.seats()
  @found.add(room, WhatIf { is_cleared: false, needs_own_table })
  @cleared.add(room, WhatIf { is_cleared: true, needs_own_table })
}

// The figures for each hour from the first to the last. An hour with no finished round is there
// too, so that the chart shows it as a gap.
pub fn by_hour(rounds: [(time.Hour, Room?)], needs_own_table: Bool) -> List<HourFigures> {
  hours = rounds.map(((hour, _)) => hour)
  (some(first), some(last)) = (hours.min(), hours.max()) else return []
  var all = List.filled_by(last - first + 1, at => HourFigures { hour: first + at })
  for round in rounds {
    if round.1 is some(room) { all[round.0 - first].add(room, needs_own_table) }
  }

  all
}

// Out of some rounds, how many had no table for a family, as found and with belongings cleared.
pub data ShutOut { rounds: Int = 0, found: Int = 0, cleared: Int = 0 }

pub fn ShutOut.add(edit self, room: Room, family: PartySize, needs_own_table: Bool) {
  @rounds += 1
  if room.parties(family, WhatIf { is_cleared: false, needs_own_table }) == 0 { @found += 1 }
  if room.parties(family, WhatIf { is_cleared: true, needs_own_table }) == 0 { @cleared += 1 }
}
