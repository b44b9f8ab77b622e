// Who may see and do what. Queries and mutations get their rows from these functions, and don't
// test the user themselves.
import calls
import server/backend { User }
import ../share/furniture { Table }
import ./roles { Role }
import ./state { State }

// Anyone who's signed in may see the charts. These take more.
pub type Action = count | manage

pub fn may(rank: Int, action: Action) -> Bool {
  match action {
    :count => rank >= Role.staff.rank()
    :manage => rank >= Role.manager.rank()
  }
}

table refusal(action: Action) -> Str {
  :count  => "Only the library's staff can see rounds and count tables."
  :manage => "Only a manager can do that."
}

pub fn permit(rank: Int, action: Action) {
  if not may(rank, action) { fail calls.forbidden(refusal(action)) }
}

// The library's tables, in the order that staff walk past them.
pub fn listed_tables(db: State, _user: User) -> List<Table> {
  in_order = db.tables.all().to_list().sorted_by(((_, listed)) => listed.position)
  in_order.map(((id, listed)) => Table { id, name: listed.name, seats: listed.seats })
}
