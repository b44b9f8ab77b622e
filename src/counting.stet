// Filling in a round, by the table or by putting a whole area out of use.
import calls { Seen }
import server/backend { Now, Tx, User }
import server/private_rows { Private }
import ../share/furniture { Area, Table }
import ../share/hours { Slot }
import ../share/seating { Tally }
import ./access
import ./account
import ./roles { Role }
import ./state { Count, Signature, State }

// A count's id can't be guessed, so whoever has one has been sent that count.
pub data ShownCount { id: Text, tally: Tally, counter: Text, at: Moment }

pub data Line { table: Table, count: ShownCount? }

pub data Sheet {
  id: Text,
  slot: Slot,
  lines: List<Line>,
  areas: List<Area>,  // those that its tables were in when it began
  closes_at: Moment,
  is_open: Bool,
  is_from_paper: Bool,
  may_count: Bool,
  may_delete: Bool,
}

export query sheet_for(user: User, db: State, now: Now, round_id: Text) -> Sheet {
  // An id stands for having seen a count, so it only goes out with that count, under its own table.
  claim if succeeds {
    every line in result.lines {
      if line.count is some(shown) {
        db.counts.row((round_id, line.table.id)) is some(saved)
          and (shown.id, shown.tally) == (saved.id, saved.tally)
      }
    }
  }

  // No table is left off, which would keep the round from ever being finished.
  claim if succeeds {
    db.rounds.row(round_id)?.tables == result.lines.map(line => line.table)
  }

  round = access.round(db, user.role, round_id)
  Sheet {
    id: round_id,
    slot: round.slot,
    lines: round.tables.map(it => Line {
      table: it,
      count: shown_count(db, user, round_id, it.id),
    }),
    areas: access.all_areas(db, user).filter(area => round.tables.any(it => it.area_id == area.id)),
    closes_at: round.closes_at(),
    is_open: round.is_open(now),
    is_from_paper: round.is_from_paper,
    may_count: access.may_count_in(round, user.role, now),
    may_delete: access.may(user.role, :manage),
  }
}

fn shown_count(db: State, user: User, round_id: Str, table_id: Str) -> ShownCount? {
  count = try db.counts.get((round_id, table_id))
  signature = try access.signature(user, count)
  counter = account.name_of(db, signature.counter_id)
  ShownCount { id: count.id, tally: count.tally, counter, at: signature.at }
}

// `seen` is the id of the count that the person was shown for this table, or none if they saw it
// uncounted.
export mutation save_count(
  edit db: State,
  edit tx: Tx,
  round_id: Text,
  table_id: Text,
  seen: Seen<Text?>,
  tally: Tally,
) {
  // Nobody replaces a count that they haven't seen.
  claim if succeeds { (old db).counts.row((round_id, table_id))?.id == seen.value }

  // A good count is refused for no other reason. Staff have 60 minutes, unless the round is from
  // paper, and a manager has no limit.
  spec is_good = (old db).rounds.row(round_id) is some(saved)
    and old tx.role >= Role.staff.rank()
    and ((old tx.now < saved.started_at + 60m and not saved.is_from_paper)
      or old tx.role >= Role.manager.rank())
    and saved.seats_at(table_id) is some(most)
    and tally.people + tally.belongings <= most
  claim succeeds == (is_good and (old db).counts.row((round_id, table_id))?.id == seen.value)

  // What's saved is what they reported, and no other table is touched.
  claim if succeeds { db.counts.row((round_id, table_id))?.tally == tally }
  claim db.counts.differs_only_at(old db.counts, (round_id, table_id))

  round = access.round_to_count(db, tx.role, tx.now, round_id)
  seats = round.seats_at(table_id) else fail calls.not_found("That table isn't in this round.")
  if tally.people + tally.belongings > seats {
    fail calls.invalid("That table only has {seats.with_noun("seat", "seats")}.")
  }

  seen.check_unchanged(
    db.counts.get((round_id, table_id))?.id,
    "Someone has just counted this table. Look at their count before you replace it.",
  )

  db.counts.put((round_id, table_id), new_count(edit tx, seen.value, tally))
}

// `area_id` is none for "No area". `seen_ids` are those of the counts that the person was shown. A
// table that's already out of use isn't replaced, so it needn't have been seen.
export mutation save_area_out_of_use(
  edit db: State,
  edit tx: Tx,
  round_id: Text,
  area_id: Text?,
  seen_ids: Set<Text>,
) {
  spec began_with = (old db).rounds.row(round_id)?.tables else []
  spec in_area = began_with.filter(it => it.area_id == area_id)

  // The whole area is put out of use, or no count changes.
  claim if succeeds {
    every it in in_area {
      db.counts.row((round_id, it.id))?.tally.is_out_of_use == true
    }
  } else {
    identical(db.counts, old db.counts)
  }

  // No table in another area or another round is touched.
  claim every key: (Text, Text) {
    identical(db.counts.row(key), (old db).counts.row(key))
      or (key.0 == round_id and any it in in_area { it.id == key.1 })
  }

  // Nobody loses a count that the person hadn't seen, or their name on a table that's out of use.
  claim every key: (Text, Text) {
    if (old db).counts.row(key) is some(had)
        and (had.tally.is_out_of_use or not seen_ids.has(had.id)) {
      identical(db.counts.row(key), some(had))
    }
  }

  // It's open to the same people as `save_count`, and only unseen numbers stop them.
  spec may_count = (old db).rounds.row(round_id) is some(begun)
    and old tx.role >= Role.staff.rank()
    and ((old tx.now < begun.started_at + 60m and not begun.is_from_paper)
      or old tx.role >= Role.manager.rank())
  spec has_seen_numbers = every it in in_area {
    if (old db).counts.row((round_id, it.id)) is some(had) {
      had.tally.is_out_of_use or seen_ids.has(had.id)
    }
  }

  claim succeeds == (may_count and in_area.size > 0 and has_seen_numbers)

  round = access.round_to_count(db, tx.role, tx.now, round_id)
  tables = round.tables.filter(it => it.area_id == area_id)
  if tables.is_empty() { fail calls.not_found("That area isn't in this round.") }

  for it in tables {
    count = db.counts.get((round_id, it.id)) else continue
    if not count.tally.is_out_of_use and not seen_ids.has(count.id) {
      fail calls.invalid(
        "Nothing was saved, because someone has just counted {it.name}. Look at their count before you replace it."
      )
    }
  }

  // Each count is as it was, or is this person's "Out of use" in place of none or of seen numbers.
  for it in tables {
    invariant (tx.user_id, tx.now) == (old tx.user_id, old tx.now)
    invariant every key: (Text, Text) {
      identical(db.counts.row(key), (old db).counts.row(key))
        or (db.counts.row(key) is some(made)
          and made.tally.is_out_of_use
          and identical(made.signature, Private("staff", Signature {
            counter_id: tx.user_id,
            at: tx.now,
          }))
          and (if (old db).counts.row(key) is some(had) {
            not had.tally.is_out_of_use and seen_ids.has(had.id)
          }))
    }

    saved = db.counts.get((round_id, it.id))
    if saved?.tally.is_out_of_use == true { continue }
    db.counts.put((round_id, it.id), new_count(edit tx, saved?.id, Tally { is_out_of_use: true }))
  }
}

fn new_count(edit tx: Tx, replaces: Text?, tally: Tally) -> Count {
  // The store promises this, but not in a claim that a proof can use.
  id = tx.new_id()
  if replaces is some(replaced) and id <= replaced { panic("a new id sorts after earlier ones") }

  signature = Private("staff", Signature { counter_id: tx.user_id, at: tx.now })
  Count { id, replaces, tally, signature }
}
