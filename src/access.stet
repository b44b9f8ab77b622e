// Who may see and do what. Queries and mutations get their rows from these functions, and don't
// test the user themselves.
import server/backend { User }
import ../share/furniture { Table }
import ./state { State }

// The library's tables, in the order that staff walk past them.
pub fn tables(db: State, _user: User) -> List<Table> {
  in_order = db.tables.all().to_list().sorted_by(((_, listed)) => listed.position)
  in_order.map(((id, listed)) => Table { id, name: listed.name, seats: listed.seats })
}
