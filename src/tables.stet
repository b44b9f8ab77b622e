// The manager's list of the library's tables.
import server/backend { User }
import ../share/furniture { Table }
import ./access
import ./state { State }

export query list(user: User, db: State) -> List<Table> { access.tables(db, user) }
