// What the server saves, and the rules that it follows. Rows are held in memory, and each change is
// synced to a log on disk before the reply is sent.
import unicode
import server/members
import server/saved_state
import server/store
import ../share/furniture { Seats, TableName }
import ./roles { Role }

// A form shows the message that follows each `where`.
pub type UserName = Text
  where not it.is_blank() and it.char_count() <= 100, "Enter a name of up to 100 characters."

// A table that's in the library now. Staff walk past the tables in the order of their `position`.
pub data ListedTable { name: TableName, seats: Seats, position: Int }

pub data TableIndexes { name: store.Index<Text> }

pub TableIndexes is store.Indexes<Text, ListedTable> {
  fn add_keys(edit self, _id: Text, listed: ListedTable) {
    @name.add_unique(unicode.name_key(listed.name))
  }
}

pub type State {
  // By user id. Show these to others, and not email addresses.
  pub names: store.Table<Text, UserName> = store.Table(),
  pub tables: store.Table<Text, ListedTable, store.InMemory, TableIndexes> = store.Table(),
  pub zone_name: Text? = none,
}

pub State is store.Tables

pub const database = saved_state.Database<State>.new()

// Users sign in with an email address that they've shown is theirs. Their session is in a cookie.
pub const store_options: saved_state.Options = saved_state.Options {
  members: members.Options {
    token_transport: :cookie,
    names: :confirmed_emails,
    // So that a manager who leaves can be removed by another.
    top_role: Role.manager.rank(),
  },
}

pub State is saved_state.Stored {
  keeps_members = true
  keeps_jobs = true
  staff_role = Role.staff.rank()  // The lowest rank for an export that takes `Staff`.

  // This runs after every change, whichever mutation made it. If a rule is broken, nothing is
  // saved.
  fn rules(before: State, after: State, edit tx: saved_state.Tx) {
    State { names, tables, zone_name } = after
    is_manager = tx.role >= Role.manager.rank()

    only_own_name = names.all_changes(before.names, (member_id, _, _) => member_id == tx.user_id)
    tx.guard_rule("only a manager sets someone else's name", is_manager or only_own_name)

    same_tables = tables.all_changes(before.tables, (_, _, _) => false)
    kept_tables = tx.keeps_rule(
      "only a manager changes the tables or the time zone",
      is_manager or (same_tables and zone_name == before.zone_name),
    )
    proved require kept_tables
  }
}
