// Puts a round and its counts together, as the room that staff found.
import ../share/seating { CountedTable, Room }
import ./state { Round, State }

pub fn counted_room(db: State, id: Text, round: Round) -> Room? {
  // A round joins the charts when every one of its tables has been counted, and not before.
  claim (result is not none) == every it in round.tables { db.counts.row((id, it.id)) is not none }

  // It then has each of those tables, as it was counted.
  claim if result is some(room) {
    room.tables.size == round.tables.size and every at, it in round.tables {
      room.tables[at].seats == it.seats
        and db.counts.row((id, it.id))?.tally == room.tables[at].tally
    }
  }

  var tables = List<CountedTable>()
  for it in round.tables {
    count = try db.counts.get((id, it.id))
    tables.push(CountedTable { id: it.id, name: it.name, seats: it.seats, tally: count.tally })
  }

  Room { tables }
}
