// What the server saves, and the rules that it follows. Rows are held in memory, and each change is
// synced to a log on disk before the reply is sent.
import time
import tzdata
import unicode
import server/members
import server/saved_state
import server/store
import ../share/furniture { Seats, Table, TableName }
import ../share/hours { Slot }
import ./roles { Role }

// A form shows the message that follows each `where`.
pub type UserName = Text
  where not it.is_blank() and it.char_count() <= 100, "Enter a name of up to 100 characters."

// A table that's in the library now. Staff walk past the tables in the order of their `position`.
pub data ListedTable { name: TableName, seats: Seats, position: Int }

pub data TableIndexes { name: store.Index<Text> }

pub TableIndexes is store.Indexes<Text, ListedTable> {
  fn add_keys(edit self, _id: Text, listed: ListedTable) {
    @name.add_unique(unicode.name_key(listed.name))
  }
}

// A round has its own copy of the tables, so that changing the furniture can't rewrite the past.
pub data Round { slot: Slot, started_at: Moment, tables: List<Table> } where not tables.is_empty()

pub fn Round.closes_at(self) -> Moment { @started_at + 1h }

pub data RoundIndexes { slot: store.Index<(time.Date, Int)> }

pub RoundIndexes is store.Indexes<Text, Round> {
  fn add_keys(edit self, _id: Text, round: Round) {
    @slot.add_unique((round.slot.date, round.slot.hour))
  }
}

pub type State {
  // By user id. Show these to others, and not email addresses.
  pub names: store.Table<Text, UserName> = store.Table(),
  pub tables: store.Table<Text, ListedTable, store.InMemory, TableIndexes> = store.Table(),
  pub zone_name: Text? = none,
  pub rounds: store.Table<Text, Round, store.InMemory, RoundIndexes> = store.Table(),
}

pub State is store.Tables

// The hour on the library's clock, or none if its time zone hasn't been set.
pub fn State.slot_at(self, moment: Moment) -> Slot? {
  local = (try tzdata.load(try @zone_name)).to_local(moment)
  Slot { date: local.date, hour: local.time.hour }
}

pub fn State.round_id_for(self, slot: Slot) -> Text? {
  @rounds.find(it => it.slot, (slot.date, slot.hour))?.0
}

pub const database = saved_state.Database<State>.new()

// Users sign in with an email address that they've shown is theirs. Their session is in a cookie.
pub const store_options: saved_state.Options = saved_state.Options {
  members: members.Options {
    token_transport: :cookie,
    names: :confirmed_emails,
    // So that a manager who leaves can be removed by another.
    top_role: Role.manager.rank(),
  },
}

pub State is saved_state.Stored {
  keeps_members = true
  keeps_jobs = true
  staff_role = Role.staff.rank()  // The lowest rank for an export that takes `Staff`.

  // This runs after every change, whichever mutation made it. If a rule is broken, nothing is
  // saved.
  fn rules(before: State, after: State, edit tx: saved_state.Tx) {
    State { names, tables, zone_name, rounds } = after
    is_staff = tx.role >= Role.staff.rank()
    is_manager = tx.role >= Role.manager.rank()

    only_own_name = names.all_changes(before.names, (member_id, _, _) => member_id == tx.user_id)
    tx.guard_rule("only a manager sets someone else's name", is_manager or only_own_name)

    same_tables = tables.all_changes(before.tables, (_, _, _) => false)
    kept_tables = tx.keeps_rule(
      "only a manager changes the tables or the time zone",
      is_manager or (same_tables and zone_name == before.zone_name),
    )
    proved require kept_tables

    is_timely = rounds.all_new_values(
      before.rounds,
      round => round.slot,
      slot => {
        current = before.slot_at(tx.now) else return false
        if is_manager { slot <= current } else { is_staff and slot == current }
      },
    )
    kept_timely =
      tx.keeps_rule("staff start this hour's round, and only a manager an earlier one", is_timely)
    proved require kept_timely

    is_fixed = rounds.all_changes(before.rounds, (_, old_round, new_round) => {
      old_round is none or (new_round is none and is_manager)
    })

    kept_fixed = tx.keeps_rule("a round is never edited, and only a manager deletes one", is_fixed)
    proved require kept_fixed
  }
}
