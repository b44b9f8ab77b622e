// The library's time zone, which decides the hour that a round belongs to.
import calls { Edit }
import tzdata
import server/backend { Tx, User }
import ./access
import ./state { State }

export query chosen(user: User, db: State) -> Text? {
  access.permit(user.role, :manage)
  db.zone_name
}

export query names(user: User, _db: State) -> List<Text> {
  access.permit(user.role, :manage)
  tzdata.names()
}

export mutation choose(edit db: State, edit tx: Tx, change: Edit<Text?>) -> Text? {
  access.permit(tx.role, :manage)
  name = change.over(db.zone_name) else ""
  if tzdata.load(name) is none { fail calls.invalid("Choose a time zone from the list.") }
  db.zone_name = name

  // Such a round would have closed when its hour came, and staff couldn't start another.
  if db.has_future_round(tx.now) {
    fail calls.invalid(
      "The latest round's hour hasn't come yet in that time zone. Delete that round, or try later."
    )
  }

  db.zone_name
}
