const as_found = WhatIf {}
const cleared = WhatIf { is_cleared: true }
const apart = WhatIf { needs_own_table: true }

// Each table is its seats, its people and its belongings.
fn room_of(tables: [(Int, Int, Int)]) -> Room {
  Room {
    tables: tables.map(((seats, people, belongings)) => CountedTable {
      id: "",
      name: "",
      seats,
      tally: Tally { people, belongings },
    }),
  }
}

fn parties_by_size(room: Room, what_if: WhatIf) -> List<Int> {
  party_sizes.map(size => room.parties(size, what_if))
}

test "one reader at each table leaves nine empty seats, and nowhere for four" {
  room = room_of([(4, 1, 0), (4, 1, 0), (4, 1, 0)])
  expect room.empty_seats(as_found) == 9
  expect parties_by_size(room, as_found) == [3, 3, 0]
  expect parties_by_size(room, apart) == [0, 0, 0]
}

test "clearing frees the seats that hold only belongings" {
  room = room_of([(4, 0, 1), (8, 1, 4), (2, 2, 0)])
  expect room.empty_seats(as_found) == 6 and room.empty_seats(cleared) == 11
  expect parties_by_size(room, as_found) == [2, 2, 0]
  expect parties_by_size(room, cleared) == [5, 3, 2]
  expect parties_by_size(room, WhatIf { is_cleared: true, needs_own_table: true }) == [1, 1, 1]
}

test "a room is half empty from exactly half, and full below the family's size" {
  expect room_of([(4, 0, 0), (4, 4, 0)]).outcome(4, as_found) == :seated
  expect room_of([(4, 2, 0), (4, 1, 1)]).outcome(4, as_found) == :half_empty
  expect room_of([(4, 2, 0), (5, 3, 0)]).outcome(4, as_found) == :scattered
  expect room_of([(4, 2, 0), (4, 3, 0)]).outcome(4, as_found) == :full
  expect room_of([]).outcome(2, as_found) == :no_seats
}

test "a table that's out of use adds nothing, even to the total that half empty goes by" (
  what_if: WhatIf,
) {
  roped_off = CountedTable { id: "", name: "", seats: 20, tally: Tally { is_out_of_use: true } }
  room = Room { tables: room_of([(4, 2, 0), (4, 2, 0)]).tables + [roped_off] }
  expect (room.seats(), room.seats_out_of_use(), room.empty_seats(what_if)) == (8, 20, 4)
  expect room.outcome(4, what_if) == :half_empty
  expect Room { tables: [roped_off] }.outcome(2, what_if) == :no_seats
}

// A slow model, which shows parties in one at a time until the next finds no table.
fn usher(room: Room, size: Int, what_if: WhatIf) -> Int {
  var taken = room.tables.map(
    it => Int(it.tally.people) + if what_if.is_cleared { 0 } else { it.tally.belongings }
  )
  var seated = 0
  loop {
    var found: Int? = none
    for at, counted in room.tables {
      is_welcome = taken[at] == 0 or not what_if.needs_own_table
      if is_welcome and taken[at] + size <= counted.seats { found = at }
    }

    taken[found else return seated] += size
    seated += 1
  }
}

test "as many parties fit as an usher could seat" (
  drawn: List<(Seats, u8, u8)>,
  size: PartySize,
  what_if: WhatIf,
) {
  room = room_of(drawn.map(((seats, a, b)) => {
    people = Int(a) % (seats + 1)
    (Int(seats), people, Int(b) % (seats - people + 1))
  }))

  expect room.parties(size, what_if) == usher(room, size, what_if)
}
