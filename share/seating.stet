// Who could have sat down in a room that has been counted. Every figure on the charts starts here.
import ./furniture { max_seats, Seats }

pub type SeatCount = Int where 0 <= it <= max_seats, "Enter a number of seats from 0 to 20."
pub type PartySize = Int where 2 <= it <= 4

pub const party_sizes: List<PartySize> = [2, 3, 4]

// How many of a table's seats hold a person, and how many hold only belongings. A table that's out
// of use has no numbers.
pub data Tally { people: SeatCount = 0, belongings: SeatCount = 0, is_out_of_use: Bool = false }
  where not is_out_of_use or (people == 0 and belongings == 0)

pub data CountedTable {
  key id: Text,
  name: Text,
  seats: Seats,
  tally: Tally,
  area_id: Text? = none,
} where tally.people + tally.belongings <= seats

// The charts' two switches.
pub data WhatIf { is_cleared: Bool = false, needs_own_table: Bool = false }

pub fn CountedTable.seats_in_use(self) -> SeatCount {
  if @tally.is_out_of_use { 0 } else { @seats }
}

pub fn CountedTable.empty_seats(self, what_if: WhatIf) -> SeatCount {
  // Each seat is counted once, and clearing frees just those that hold only belongings.
  claim result + @tally.people + (if what_if.is_cleared { 0 } else { @tally.belongings })
    == (if @tally.is_out_of_use { 0 } else { @seats })

  unoccupied = @seats_in_use() - @tally.people
  if what_if.is_cleared { unoccupied } else { unoccupied - @tally.belongings }
}

// How many parties of this size could sit down at the table.
pub fn CountedTable.parties(self, size: PartySize, what_if: WhatIf) -> SeatCount {
  // Everyone in them gets an empty seat at this one table, and nobody has to give up theirs.
  claim result * size <= @empty_seats(what_if) and result * size + @tally.people <= @seats
  claim if what_if.needs_own_table {
    result <= 1 and (result == 1) == (@empty_seats(what_if) == @seats and size <= @seats)
  } else {
    @empty_seats(what_if) - result * size < size  // No more would fit.
  }

  empty = @empty_seats(what_if)
  if not what_if.needs_own_table { return empty / size }
  if empty == @seats and empty >= size { 1 } else { 0 }
}

// Every table of one round, or those of them that were in some of its areas.
pub data Room { tables: List<CountedTable> }

// A room with no table in use has no figures, and is left out of every average.
pub fn Room.has_seats(self) -> Bool { @tables.any(it => not it.tally.is_out_of_use) }

pub fn Room.seats(self) -> Int { @tables.sum(it => Int(it.seats_in_use())) }
pub fn Room.seats_out_of_use(self) -> Int { @tables.sum(it => Int(it.seats)) - @seats() }
pub fn Room.people(self) -> Int { @tables.sum(it => Int(it.tally.people)) }
pub fn Room.belongings(self) -> Int { @tables.sum(it => Int(it.tally.belongings)) }

pub fn Room.empty_seats(self, what_if: WhatIf) -> Int {
  claim result + @people() + (if what_if.is_cleared { 0 } else { @belongings() }) == @seats()

  @tables.sum(it => Int(it.empty_seats(what_if)))
}

// Whether one table has an empty seat for everyone in a party, and nobody else if they won't share.
pub spec fn Room.has_table_for(self, size: PartySize, what_if: WhatIf) -> Bool {
  any it in @tables {
    it.empty_seats(what_if) >= size
      and (it.empty_seats(what_if) == it.seats or not what_if.needs_own_table)
  }
}

pub fn Room.parties(self, size: PartySize, what_if: WhatIf) -> Int {
  // The room is no more than its tables, each taken by itself.
  claim result == @tables.sum(it => Int(it.parties(size, what_if)))

  // However many seats are empty, a party has nowhere to sit unless one table has enough of them.
  claim if every it in @tables { it.empty_seats(what_if) < size } { result == 0 }
  claim (result > 0) == @has_table_for(size, what_if)

  // The chart never seats more people than the empty seats that it shows beside them.
  claim 0 <= result * size <= @empty_seats(what_if)

  @tables.sum(it => Int(it.parties(size, what_if)))
}

pub proof fn clearing_never_leaves_less_room(room: Room, size: PartySize, needs_own_table: Bool) {
  claim room.parties(size, WhatIf { is_cleared: true, needs_own_table })
    >= room.parties(size, WhatIf { is_cleared: false, needs_own_table })
  claim room.empty_seats(WhatIf { is_cleared: true, needs_own_table })
    >= room.empty_seats(WhatIf { is_cleared: false, needs_own_table })
}

// What a family would have found on coming in.
pub type Outcome =
  | seated
  | no_seats    // No table was in use.
  | full        // There were fewer empty seats than there are of them.
  | scattered   // There were enough, but no table had room for them.
  | half_empty  // The same, with at least half of all the seats empty.

pub fn Room.outcome(self, family: PartySize, what_if: WhatIf) -> Outcome {
  claim (result is :seated) == (@parties(family, what_if) > 0)
  claim (result is :no_seats) == (@seats() == 0)
  claim (result is :full) == (@seats() > 0 and @empty_seats(what_if) < family)
  claim if result is :half_empty { 2 * @empty_seats(what_if) >= @seats() }
  claim if result is :scattered { 2 * @empty_seats(what_if) < @seats() }

  if not @has_seats() { return :no_seats }
  if @parties(family, what_if) > 0 { return :seated }
  empty = @empty_seats(what_if)
  if empty < family { :full } else if 2 * empty >= @seats() { :half_empty } else { :scattered }
}
