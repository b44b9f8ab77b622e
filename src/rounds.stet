// Starting rounds, and listing them.
import calls
import time
import server/backend { Tx, User }
import ../share/hours { Slot }
import ./access
import ./state { Round, State }

// Returns the id of this hour's round. Whoever comes second joins the one that's there.
export mutation start(user: User, edit db: State, edit tx: Tx) -> Text {
  access.permit(tx.role, :count)
  slot = current_slot(db, tx.now)
  db.round_id_for(slot) else begin(user, edit db, edit tx, slot)
}

// This is for a round that was made on paper. It returns the new round's id.
export mutation add_earlier(
  user: User,
  edit db: State,
  edit tx: Tx,
  date: time.Date,
  hour: time.Hour,
) -> Text {
  access.permit(tx.role, :manage)
  slot = Slot { date, hour }
  if slot > current_slot(db, tx.now) { fail calls.invalid("That hour hasn't come yet.") }
  if db.round_id_for(slot) is not none { fail calls.invalid("That hour already has a round.") }
  begin(user, edit db, edit tx, slot)
}

fn current_slot(db: State, now: Moment) -> Slot {
  db.slot_at(now) else fail calls.invalid("A manager has to set the library's time zone first.")
}

fn begin(user: User, edit db: State, edit tx: Tx, slot: Slot) -> Text {
  tables = access.listed_tables(db, user)
  if tables.is_empty() {
    fail calls.invalid("A manager has to list the library's tables first.")
  }

  id = tx.new_id()
  db.rounds.insert(id, Round { slot, started_at: tx.now, tables })
  id
}
