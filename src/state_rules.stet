// How saved data may change, with a function for each of accounts, furniture, rounds and counts.
part of state

pub State is saved_state.Stored {
  keeps_members = true
  keeps_jobs = true
  staff_role = Role.staff.rank()  // The lowest rank for an export that takes `Staff`.

  // This runs after every change, whichever mutation made it. If a rule is broken, nothing is
  // saved.
  fn rules(before: State, after: State, edit tx: saved_state.Tx) {
    // A new field won't compile until it's listed here, which is the time to give it rules.
    State { names: _, inviters: _, tables: _, areas: _, zone_name, rounds: _, counts: _ } = after

    account_rules(before, after, edit tx)
    furniture_rules(before, after, edit tx)
    round_rules(before, after, edit tx)
    count_rules(before, after, edit tx)

    // Keep a `proved require` here. Without one of its own, this function would have to prove those
    // of the functions above for any change at all, and couldn't leave them to each mutation.
    kept_none_in_future = tx.keeps_rule(
      "a new time zone puts no round in the future",
      zone_name == before.zone_name or not after.has_future_round(tx.now),
    )
    proved require kept_none_in_future
  }

  fn invariants(before: State, after: State, edit checks: saved_state.Checks) {
    State { rounds, counts, .. } = after

    fits = counts.all_changes(before.counts, (key, _, new_count) => {
      count = new_count else return true
      round = rounds.get(key.0) else return false
      round.seats_at(key.1) is some(seats) and count.tally.people + count.tally.belongings <= seats
    })

    kept_fits = checks.keeps_rule("a count fits a table in its round", fits)
    proved require kept_fits

    none_left =
      rounds.all_changes(before.rounds, (id, _, _) => rounds.has(id) or counts.count_under(id) == 0)
    checks.guard_rule("a round's counts go with it", none_left)
  }
}

fn account_rules(before: State, after: State, edit tx: saved_state.Tx) {
  State { names, inviters, .. } = after
  is_manager = tx.role >= Role.manager.rank()

  only_own_name = names.all_changes(before.names, (member_id, _, _) => member_id == tx.user_id)
  tx.guard_rule("only a manager sets someone else's name", is_manager or only_own_name)

  is_unshared = names.all_changes(before.names, (_, old_name, new_name) => {
    key = name_key(new_name else return true)
    (old_name is some(had) and name_key(had) == key) or names.count_by(it => it.name, key) == 1
  })

  kept_unshared_names = tx.keeps_rule("no account is given a name that another has", is_unshared)
  proved require kept_unshared_names

  is_own_invitation = inviters.all_changes(before.inviters, (_, _, sender_id) => {
    is_manager and (sender_id is none or sender_id == tx.user_id)
  })

  kept_own_invitations =
    tx.keeps_rule("an invitation belongs to the manager who sent it", is_own_invitation)
  proved require kept_own_invitations
}

fn furniture_rules(before: State, after: State, edit tx: saved_state.Tx) {
  State { tables, areas, zone_name, .. } = after
  is_manager = tx.role >= Role.manager.rank()

  same_tables = tables.all_changes(before.tables, (_, _, _) => false)
  same_areas = areas.all_changes(before.areas, (_, _, _) => false)
  kept_changed_by_manager = tx.keeps_rule(
    "only a manager changes the tables, the areas or the time zone",
    is_manager or (same_tables and same_areas and zone_name == before.zone_name),
  )
  proved require kept_changed_by_manager

  // Past rounds go on using an area that has no tables now.
  areas_stay = areas.all_changes(before.areas, (_, _, new_name) => {
    new_name is some(name) and not is_reserved_name(name)
  })

  kept_areas_stay = tx.keeps_rule("an area is never removed, or given a reserved name", areas_stay)
  proved require kept_areas_stay

  area_is_there = tables.all_new_values(
    before.tables,
    listed => listed.area_id,
    area_id => areas.has(area_id else return true),
  )
  kept_area_is_there = tx.keeps_rule("a table is only put in an area that's there", area_is_there)
  proved require kept_area_is_there
}

fn round_rules(before: State, after: State, edit tx: saved_state.Tx) {
  State { rounds, .. } = after
  is_staff = tx.role >= Role.staff.rank()
  is_manager = tx.role >= Role.manager.rank()

  may_start_hour = rounds.all_new_values(
    before.rounds,
    round => round.slot,
    slot => {
      current = before.slot_at(tx.now) else return false
      if is_manager { slot <= current } else { is_staff and slot == current }
    },
  )
  kept_may_start_hour = tx.keeps_rule(
    "staff start this hour's round, and only a manager an earlier one",
    may_start_hour,
  )
  proved require kept_may_start_hour

  is_within_a_year = rounds.all_new_values(
    before.rounds,
    round => round.slot.date,
    date => before.slot_at(tx.now) is some(current)
      and time.days_between(date, current.date) <= 364,
  )
  kept_within_a_year =
    tx.keeps_rule("no round is added for a day over 364 days ago", is_within_a_year)
  proved require kept_within_a_year

  begins_as_listed = rounds.all_changes(before.rounds, (_, _, new_round) => {
    round = new_round else return true
    round.started_at == tx.now and after.lists_just(round.tables)
  })

  kept_begins_as_listed =
    tx.keeps_rule("a round begins now, with the tables that are listed", begins_as_listed)
  proved require kept_begins_as_listed

  // Staff count the room as it is now, and that mustn't be charted under an earlier hour.
  is_open_if_current = rounds.all_changes(before.rounds, (_, _, new_round) => {
    round = new_round else return true
    round.is_open(tx.now) == (before.slot_at(tx.now) == round.slot)
  })

  kept_open_if_current =
    tx.keeps_rule("a new round is open just if it's this hour's", is_open_if_current)
  proved require kept_open_if_current

  is_unedited = rounds.all_changes(before.rounds, (_, old_round, new_round) => {
    old_round is none or (new_round is none and is_manager)
  })

  kept_unedited =
    tx.keeps_rule("a round is never edited, and only a manager deletes one", is_unedited)
  proved require kept_unedited
}

fn count_rules(before: State, after: State, edit tx: saved_state.Tx) {
  State { rounds, counts, .. } = after
  is_staff = tx.role >= Role.staff.rank()
  is_manager = tx.role >= Role.manager.rank()

  is_seen_before_replaced = counts.all_changes(
    before.counts,
    (key, old_count, new_count) => match new_count {
      some(count) => count.replaces == old_count?.id
      none => not rounds.has(key.0)
    },
  )

  kept_seen_before_replaced = tx.keeps_rule(
    "a count stays until someone who saw it replaces it, or its round goes",
    is_seen_before_replaced,
  )
  proved require kept_seen_before_replaced

  // A screen that's behind holds an earlier count's id. If an id could stay, or come back, that
  // screen's save would replace a count that it had never shown.
  has_later_id = counts.all_changes(before.counts, (_, old_count, new_count) => {
    (some(replaced), some(count)) = (old_count, new_count) else return true
    count.id > replaced.id
  })

  kept_later_id =
    tx.keeps_rule("a count has a later id than the one that it replaces", has_later_id)
  proved require kept_later_id

  may_count_now = counts.all_changes(before.counts, (key, _, _) => {
    is_manager or (is_staff and rounds.get(key.0) is some(round) and round.is_open(tx.now))
  })

  kept_may_count_now =
    tx.keeps_rule("only staff count, and only a manager in a closed round", may_count_now)
  proved require kept_may_count_now

  is_signed_by_counter = counts.all_changes(before.counts, (_, _, new_count) => {
    count = new_count else return true
    count.signature.read(private_rows.read_as("staff"))?.counter_id == tx.user_id
  })

  kept_signed_by_counter =
    tx.keeps_rule("a count is in the name of whoever made it", is_signed_by_counter)
  proved require kept_signed_by_counter
}
