// Listing, starting and deleting rounds. counting.stet fills them in.
import calls { Seen }
import fields
import time
import extra/data_table { Query, ServerPage }
import server/backend { Now, Tx, User }
import ../share/hours { Slot }
import ./access
import ./account
import ./state { Round, State }

pub data Summary {
  key id: Text,
  slot: Slot,
  tables: Int,
  counted: Int,
  counters: List<Text>,
  is_open: Bool,
}

pub Summary is fields.Fields

// The hour that it is now, with its round and any others that are still being counted.
pub data Desk { slot: Slot, rounds: List<Summary> }

// It's none until the library has a time zone and a table.
export query desk(user: User, db: State, now: Now) -> Desk? {
  open_ids = access.open_round_ids(db, user, now)
  if db.tables.size() == 0 { return none }
  slot = try db.slot_at(now)
  var rounds = open_ids.map(id => summary(db, user, now, id))
  rounds.retain(round => round.slot != slot and round.counted < round.tables)
  if db.round_id_for(slot) is some(id) { rounds.insert(0, summary(db, user, now, id)) }
  Desk { slot, rounds }
}

// The latest hour comes first.
export query history(user: User, db: State, now: Now, query: Query) -> ServerPage<Summary> {
  ids = query.page_of(access.round_ids(db, user))
  ServerPage {
    rows: ids.rows.map(id => summary(db, user, now, id)),
    total: ids.total,
    query: ids.query,
  }
}

fn summary(db: State, user: User, now: Moment, id: Str) -> Summary {
  round = access.round(db, user.role, id)
  counts = db.counts.all().under(id).values()
  var counters = List<Text>()
  for signature in counts.filter_map(count => access.signature(user, count)) {
    name = account.name_of(db, signature.counter_id)
    if not counters.has(name) { counters.push(name) }
  }

  Summary {
    id,
    slot: round.slot,
    tables: round.tables.size,
    counted: counts.size,
    counters: counters.sorted(),
    is_open: round.is_open(now),
  }
}

// Returns the id of this hour's round. Whoever comes second joins the one that's there.
export mutation start(user: User, edit db: State, edit tx: Tx) -> Text {
  access.permit(tx.role, :count)
  slot = current_slot(db, tx.now)
  db.round_id_for(slot) else begin(user, edit db, edit tx, slot)
}

// This is for a round that was made on paper. It returns the new round's id.
export mutation add_earlier(
  user: User,
  edit db: State,
  edit tx: Tx,
  date: time.Date,
  hour: time.Hour,
) -> Text {
  access.permit(tx.role, :manage)
  (slot, current) = (Slot { date, hour }, current_slot(db, tx.now))
  if slot > current { fail calls.invalid("That hour hasn't come yet.") }
  if time.days_between(date, current.date) > 364 {
    fail calls.invalid("That's a year or more ago. Check the year.")
  }

  if db.skips(slot) {
    fail calls.invalid("The clocks went forward that day, and skipped that hour.")
  }

  if db.round_id_for(slot) is not none { fail calls.invalid("That hour already has a round.") }
  begin(user, edit db, edit tx, slot)
}

// `seen` has the id of each table's count, so that nobody's work is deleted unseen.
export mutation delete(edit db: State, edit tx: Tx, id: Text, seen: Seen<List<Text?>>) {
  access.permit(tx.role, :manage)
  round = access.round(db, tx.role, id)
  seen.check_unchanged(round.tables.map(it => db.counts.get((id, it.id))?.id))
  _ = db.counts.remove_range(:under(id))
  db.rounds.remove(id)
}

fn current_slot(db: State, now: Moment) -> Slot {
  db.slot_at(now) else fail calls.invalid("A manager has to set the library's time zone first.")
}

fn begin(user: User, edit db: State, edit tx: Tx, slot: Slot) -> Text {
  tables = access.listed_tables(db, user)
  if tables.is_empty() {
    fail calls.invalid("A manager has to list the library's tables first.")
  }

  id = tx.new_id()
  is_from_paper = db.slot_at(tx.now) != slot
  db.rounds.insert(id, Round { slot, started_at: tx.now, tables, is_from_paper })
  id
}
