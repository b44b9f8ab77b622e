// The areas that a reader has chosen for the charts.
import ./furniture { Area }
import ./seating { CountedTable, PartySize, Room, WhatIf }

// With no ids, it's the whole library. The id of "No area" is none.
pub data Choice { ids: Set<Text?> = Set() }

pub fn Choice.is_whole_library(self) -> Bool { @ids.is_empty() }

pub fn Choice.includes(self, area_id: Text?) -> Bool { @is_whole_library() or @ids.has(area_id) }

// Keeps just the tables that were in the chosen areas when the room's round began.
pub fn Choice.narrow(self, take room: Room) -> Room {
  claim identical(
    result.tables,
    (old room).tables.filter(it => @ids.size == 0 or @ids.has(it.area_id)),
  )

  room.tables.retain(it => @includes(it.area_id))
  room
}

// A table that's out of use, or outside the chosen areas, never adds a seat or a party.
pub proof fn only_chosen_tables_in_use_count(
  room: Room,
  choice: Choice,
  size: PartySize,
  what_if: WhatIf,
) {
  spec shown = choice.narrow(room)
  spec usable = room.tables.filter(
    it => not it.tally.is_out_of_use and (choice.ids.size == 0 or choice.ids.has(it.area_id))
  )
  claim shown.seats() == usable.sum(it => Int(it.seats))
  claim shown.empty_seats(what_if) == usable.sum(it => Int(it.empty_seats(what_if)))
  claim shown.parties(size, what_if) == usable.sum(it => Int(it.parties(size, what_if)))
  claim shown.has_seats() == (usable.size > 0)
}

// The areas' figures add up to the whole library's, so long as each table is in just one of them.
pub proof fn areas_add_up(room: Room, areas: [Choice], size: PartySize, what_if: WhatIf) {
  require every it in room.tables { areas.count(area => area.includes(it.area_id)) == 1 }
  claim identical(Choice {}.narrow(room).tables, room.tables)
  claim areas.sum(area => area.narrow(room).seats()) == room.seats()
  claim areas.sum(area => area.narrow(room).empty_seats(what_if)) == room.empty_seats(what_if)
  claim areas.sum(area => area.narrow(room).parties(size, what_if)) == room.parties(size, what_if)

  sum_by_area(room, areas, it => Int(it.seats_in_use()), area => area.narrow(room).seats())
  sum_by_area(
    room,
    areas,
    it => Int(it.empty_seats(what_if)),
    area => area.narrow(room).empty_seats(what_if),
  )
  sum_by_area(
    room,
    areas,
    it => Int(it.parties(size, what_if)),
    area => area.narrow(room).parties(size, what_if),
  )
}

// Think of a grid with a row for each area and a column for each table. Each column has its table's
// figure in just one row.
proof fn sum_by_area(
  room: Room,
  areas: [Choice],
  of_table: fn(CountedTable) -> Int,
  of_area: fn(Choice) -> Int,
) {
  require every it in room.tables { areas.count(area => area.includes(it.area_id)) == 1 }
  require every area in areas {
    of_area(area) == room.tables.filter(it => area.includes(it.area_id)).sum(of_table)
  }

  claim areas.sum(of_area) == room.tables.sum(of_table)

  sum_by_rows_or_columns(
    areas,
    room.tables,
    (area, it) => if area.includes(it.area_id) { of_table(it) } else { 0 },
    of_area,
    of_table,
  )
}

pub fn Choice.areas_among(self, areas: [Area]) -> List<Area> {
  areas.filter(area => @ids.has(area.id))
}

// `all` is every area, so that one that's chosen has a name even if no round on show has it.
pub data AreaMenu { all: List<Area>, on_show: Set<Text?> }

pub fn AreaMenu.offered(self, choice: Choice) -> List<Area> {
  @all.filter(area => @on_show.has(area.id) or choice.ids.has(area.id))
}
