// These tests break each rule on purpose. The mutations never do, so nothing else would notice if a
// rule were weakened or removed.

// It's 9 AM, and a round of one table was started at 8:30. Bo has counted it. Two accounts have
// shared a name since before that was refused.
const now = Moment.epoch() + 9h

fn sample_state() -> State {
  var sample = State { zone_name: "UTC" }
  for id in ["di", "dion"] { sample.names.insert(id, "Di Wu") }
  sample.tables.insert("bay", ListedTable { name: "Bay", seats: 4, position: 0 })
  sample.areas.insert("kids", "Kids")
  sample.rounds.insert("eight", Round {
    ..round_for(8),
    started_at: now - 30m,
    is_from_paper: false,
  })

  sample.counts.insert(("eight", "bay"), Count {
    ..recount(counter_id: "bo"),
    id: "first",
    replaces: none,
  })

  sample
}

fn recount(counter_id: Str = "ann", replaces: Text? = "first", belongings: Int = 2) -> Count {
  signature = Private("staff", Signature { counter_id, at: now })
  Count { id: "second", replaces, tally: Tally { people: 2, belongings }, signature }
}

fn may_save(role: Role, count: Count, at: Moment = now) -> Bool {
  is_allowed(role, at, db => db.counts.put(("eight", "bay"), count))
}

fn delete_round(edit db: State) {
  db.rounds.remove("eight")
  db.counts.remove(("eight", "bay"))
}

fn round_for(hour: time.Hour) -> Round {
  slot = Slot { date: time.date(now), hour }
  bay = Table { id: "bay", name: "Bay", seats: 4 }
  Round { slot, started_at: now, tables: [bay], is_from_paper: hour != 9 }
}

// Returns whether the rules let Ann make this edit, if she has this role.
fn is_allowed(role: Role, at: Moment = now, make_edit: fn(edit State)) -> Bool {
  before = sample_state()
  var after = copy before, tx = saved_state.fake_tx("ann", at, role.rank())
  make_edit(edit after)
  saved_state.run_rules(before, after, edit tx)
  tx.broken_rule is none
}

test "only a manager sets someone else's name" {
  expect is_allowed(:viewer, db => db.names.put("ann", "Ann"))
  expect is_allowed(:manager, db => db.names.put("bo", "Bo"))
  expect not is_allowed(:staff, db => db.names.put("bo", "Bo"))
}

test "no account is given a name that another has" {
  expect is_allowed(:manager, db => db.names.put("di", "DI WU"))
  expect not is_allowed(:manager, db => db.names.put("ann", " di  wu"))
  expect not is_allowed(:manager, db => {
    for id in ["ann", "bo"] { db.names.put(id, "Cy") }
  })
}

test "an invitation belongs to the manager who sent it" {
  expect is_allowed(:manager, db => db.inviters.put("cy", "ann"))
  expect not is_allowed(:manager, db => db.inviters.put("cy", "bo"))
  expect not is_allowed(:staff, db => db.inviters.put("cy", "ann"))
}

test "only a manager changes the tables or the time zone" {
  expect is_allowed(:manager, db => db.tables.remove("bay"))
  expect not is_allowed(:staff, db => db.tables.remove("bay"))
  expect not is_allowed(:staff, db => { db.zone_name = "Asia/Tokyo" })
}

test "only a manager changes an area, and none is removed or given a reserved name" {
  expect is_allowed(:manager, db => db.areas.put("kids", "Children"))
  expect not is_allowed(:staff, db => db.areas.put("kids", "Children"))
  expect not is_allowed(:manager, db => db.areas.remove("kids"))
  expect not is_allowed(:manager, db => db.areas.put("new", each("no  AREA", "Whole library")))
}

test "a table is only put in an area that's there" {
  for (area_id, is_there) in [("kids", true), ("attic", false)] {
    moved = ListedTable { name: "Bay", seats: 4, position: 0, area_id }
    expect is_allowed(:manager, db => db.tables.put("bay", moved)) == is_there
  }
}

test "staff start this hour's round, and only a manager an earlier one" {
  expect is_allowed(:staff, db => db.rounds.put("new", round_for(9)))
  expect is_allowed(:manager, db => db.rounds.put("new", round_for(7)))
  expect not is_allowed(:viewer, db => db.rounds.put("new", round_for(9)))
  expect not is_allowed(:staff, db => db.rounds.put("new", round_for(7)))
  expect not is_allowed(:manager, db => db.rounds.put("new", round_for(10)))
}

test "no round is added for a day over 364 days ago" {
  for (day, is_recent) in [("1969-01-02", true), ("1969-01-01", false), ("0027-01-01", false)] {
    date = time.Date.parse(day) else panic("not a date")
    round = Round { ..round_for(7), slot: Slot { date, hour: 7 } }
    expect is_allowed(:manager, db => db.rounds.put("new", round)) == is_recent
  }
}

test "a round begins now, with the tables that are listed" {
  (round, bay) = (round_for(9), Table { id: "bay", name: "Bay", seats: 4 })
  for wrong in [
    Round { ..round, started_at: now + 1s },
    Round { ..round, tables: [Table { ..bay, seats: 5 }] },
    Round { ..round, tables: [Table { ..bay, id: "sofa" }] },
    Round { ..round, tables: [Table { ..bay, area_id: "kids" }] },
    Round { ..round, tables: [bay, bay] },
  ] {
    expect not is_allowed(:manager, db => db.rounds.put("new", wrong))
  }
}

test "a new round is open just if it's this hour's" {
  for wrong in [
    Round { ..round_for(7), is_from_paper: false },
    Round { ..round_for(9), is_from_paper: true },
  ] {
    expect not is_allowed(:manager, db => db.rounds.put("new", wrong))
  }
}

test "a new time zone puts no round in the future" {
  expect is_allowed(:manager, db => { db.zone_name = "Etc/GMT+1" })  // It's 8 AM there.
  expect not is_allowed(:manager, db => { db.zone_name = "Etc/GMT+2" })
  expect not is_allowed(:manager, db => { db.zone_name = "Etc/GMT+10" })  // 11 PM, the day before
  expect not is_allowed(:manager, db => { db.zone_name = none })
}

test "a round is never edited, and only a manager deletes one" {
  expect not is_allowed(:manager, db => db.rounds.put("eight", round_for(8)))
  expect not is_allowed(:staff, db => delete_round(edit db))
  expect is_allowed(:manager, db => delete_round(edit db))
}

test "a count stays until someone who saw it replaces it, or its round goes" {
  expect may_save(:staff, recount())
  expect not may_save(:manager, recount(replaces: none))
  expect not may_save(:manager, recount(replaces: "another"))
  expect not is_allowed(:manager, db => db.counts.remove(("eight", "bay")))
}

test "a count has a later id than the one that it replaces" {
  expect not may_save(:manager, Count { ..recount(), id: each("first", "an earlier one") })
}

test "only staff count, and only a manager in a closed round" {
  expect not may_save(:viewer, recount())
  expect not may_save(:staff, recount(), at: now + 30m)
  expect may_save(:manager, recount(), at: now + 30m)
}

test "a count is in the name of whoever made it" {
  expect not may_save(:manager, recount(counter_id: "bo"))
}

test "a count fits a table in its round, and goes with that round" {
  expect not may_save(:manager, recount(belongings: 3))
  expect not is_allowed(:manager, db => db.counts.put(("eight", "sofa"), recount(replaces: none)))
  expect not is_allowed(:manager, db => db.rounds.remove("eight"))
}
