// Puts a round and its counts together, as the room that staff found.
import ../share/hours { Slot }
import ../share/seating { CountedTable, Room }
import ./state { Round, State }

pub spec fn is_finished(db: State, id: Text, round: Round) -> Bool {
  every it in round.tables { db.counts.row((id, it.id)) is not none }
}

// A finished round's room has just its tables, each as it was counted. Any other round has none.
pub spec fn is_room_of(db: State, id: Text, round: Round, charted: Room?) -> Bool {
  room = charted else return not is_finished(db, id, round)
  room.tables.size == round.tables.size and every at, it in round.tables {
    counted = room.tables[at]
    (counted.id, counted.name, counted.seats, counted.area_id)
        == (it.id, it.name, it.seats, it.area_id)
      and db.counts.row((id, it.id))?.tally == counted.tally
  }
}

pub spec fn has_round(db: State, slot: Slot, room: Room?) -> Bool {
  any id: Text {
    db.rounds.row(id) is some(round) and round.slot == slot and is_room_of(db, id, round, room)
  }
}

pub fn counted_room(db: State, id: Text, round: Round) -> Room? {
  // A round joins the charts when every one of its tables has been counted, and not before.
  claim (result is not none) == is_finished(db, id, round)
  claim is_room_of(db, id, round, result)

  var tables = List<CountedTable>()
  for it in round.tables {
    count = try db.counts.get((id, it.id))
    tables.push(CountedTable {
      id: it.id,
      name: it.name,
      seats: it.seats,
      tally: count.tally,
      area_id: it.area_id,
    })
  }

  Room { tables }
}
