// Scenes on data that earlier releases saved.
import io
import test_tabs { css }
import server/members
import server/password_reset
import server/private_rows { Private }
import server/rules
import server/saved_state
import server/scenarios { Checkpoint }
import server/store
import ../share/hours { Slot }
import ./account
import ./main { play_after }
import ./people
import ./roles { Role }
import ./rounds
import ./spreadsheet
import ./state { Signature, UserName, store_options }
import ./tables
import ./helpers/accounts {
  added_at_start, change_name, id_of, inviters, link_works, listed_names, mailed_code,
  send_invitation, shown_name, signed_in,
}
import ./helpers/charts { bars, choose }
import ./helpers/counts { count, on_date }
import ./helpers/library { move_to_area, small_library }

with scenarios, test_tabs

// All that was saved about a person before invitations had senders, or names were kept apart.
type OldAccounts { names: store.Table<Text, UserName> = store.Table() }

OldAccounts is store.Tables

OldAccounts is saved_state.Stored {
  keeps_members = true
  keeps_jobs = true

  fn rules(_before: OldAccounts, _after: OldAccounts, edit _tx: saved_state.Tx) {}
}

const accounts_database = saved_state.Database<OldAccounts>.new()

// `user` is what comes before the @ in their address.
data OldAccount { user: Text, name: UserName, role: Role, is_invited: Bool = false }

const with_invitations: List<OldAccount> = [
  OldAccount { user: "manager", name: "Manager", role: :manager },
  OldAccount { user: "dee", name: "Dee", role: :manager },
  OldAccount { user: "ann", name: "Ann", role: :staff },
  OldAccount { user: "pat", name: "Pat", role: :staff, is_invited: true },
  OldAccount { user: "kim", name: "Kim", role: :staff, is_invited: true },
]

const with_shared_names: List<OldAccount> = [
  OldAccount { user: "manager", name: "Manager", role: :manager },
  OldAccount { user: "bo", name: "Bo", role: :staff },
  OldAccount { user: "bob", name: "Bo", role: :staff },
  OldAccount { user: "boris", name: " bo ", role: :staff, is_invited: true },
]

fn save_old_accounts(accounts: [OldAccount]) {
  if io.exists("saved-old-accounts") { return }  // The server is being restarted.
  io.save("saved-old-accounts", "")
  with saved_state.Store = accounts_database.open(store_options) {
    password = members.hash_password("a-password", accounts_database)
    accounts_database.change(rules.no_caller(), (db, tx) => {
      permission = members.allowed_by_app()
      for account in accounts {
        email = "{account.user}@example.com"
        id = if account.is_invited {
          password_reset.invite(edit tx, email, permission, accounts_database).id
        } else {
          members.add_account(edit tx, email, password, accounts_database).id
        }

        members.set_role(edit tx, id, account.role.rank(), permission, accounts_database)
        db.names.put(id, account.name)
      }
    })

    accounts_database.close()
  }
}

fn play_on(accounts: [OldAccount], scene: fn()) {
  play_after(() => save_old_accounts(accounts) catch e { panic("{e}") }, scene)
}

fn first_code(user: Str) -> Text { mailed_code(user, Checkpoint {}) }

test "an invitation with no known sender goes when any manager is disabled or demoted" {
  play_on(with_invitations, () => {
    (manager, for_pat) = (signed_in("manager"), first_code("pat"))
    (ann_id, dee_id) = (id_of(manager, "ann"), id_of(manager, "dee"))
    expect link_works(first_code("kim"))
    for_tom = send_invitation(manager, "tom", :manager)

    // None of these takes a manager away.
    manager.send(Server.people.set_disabled(ann_id, true))
    manager.send(Server.people.set_role(ann_id, :viewer))
    manager.send(Server.people.set_role(dee_id, :manager))
    manager.send(Server.people.set_disabled(dee_id, false))
    manager.send(Server.people.set_role(id_of(manager, "tom"), :staff))
    expect listed_names(manager).has("Pat")

    manager.send(
      each(Server.people.set_disabled(dee_id, true), Server.people.set_role(dee_id, :staff))
    )
    expect listed_names(manager).sorted() == ["Ann", "Dee", "Kim", "Manager", "tom"]
    expect link_works(for_tom) and not link_works(for_pat)
  })
}

test "People shows no inviter for anyone, until their invitation is sent again" {
  play_on(with_invitations, () => {
    manager = signed_in("manager")
    expect link_works(first_code("kim"))
    expect inviters(manager) == ["Ann: ", "Dee: ", "Kim: ", "Manager: ", "Pat Invited: "]
    signed_in("dee").send(Server.people.invite("Pat", "pat@example.com", :staff))
    expect inviters(manager) == ["Ann: ", "Dee: ", "Kim: ", "Manager: ", "Pat Invited: Dee"]
  })
}

test "accounts that already share a name work as before, and nobody else can take it" {
  play_on(with_shared_names, () => {
    manager = small_library()
    round = manager.send(Server.rounds.start())
    for user in ["bo", "bob"] {
      count(signed_in(user), round, "Oak", 1)
      manager.send(Server.people.set_role(id_of(manager, user), :manager))
      expect signed_in(user).send(Server.account.me()).may_manage
    }

    manager.send(Server.people.invite("Bo", "boris@example.com", :viewer))
    change_name(signed_in("bob"), "BO")
    expect listed_names(manager).sorted() == ["BO", "Bo", "Bo", "Manager"]
    expect shown_name(added_at_start("second")) == "Manager 2"

    change_name(signed_in("bob"), "Bob")
    expect change_name(signed_in("bob"), "Bo") fails e
      and e.message == "Someone already has that name."
  })
}

// A library as it was saved before there were areas, or tables that are out of use.
data OldListedTable { name: Text, seats: Int, position: Int }
data OldTable { id: Text, name: Text, seats: Int }

data OldRound {
  slot: Slot,
  started_at: Moment,
  tables: List<OldTable>,
  is_from_paper: Bool = false,
}

data OldTally { people: Int = 0, belongings: Int = 0 }
data OldCount { id: Text, replaces: Text?, tally: OldTally, signature: Private<Signature> }

type OldLibrary {
  tables: store.Table<Text, OldListedTable> = store.Table(),
  zone_name: Text? = none,
  rounds: store.Table<Text, OldRound> = store.Table(),
  counts: store.Table<(Text, Text), OldCount> = store.Table(),
}

OldLibrary is store.Tables

OldLibrary is saved_state.Stored {
  keeps_members = true
  keeps_jobs = true

  fn rules(_before: OldLibrary, _after: OldLibrary, edit _tx: saved_state.Tx) {}
}

const library_database = saved_state.Database<OldLibrary>.new()

// At 8 AM, the Oak had 3 empty seats and the Elm had 2, or 4 once it's cleared.
fn save_old_library() {
  with saved_state.Store = library_database.open(store_options) {
    library_database.change(rules.no_caller(), (db, tx) => {
      db.zone_name = "UTC"
      var tables = List<OldTable>()
      for position, (name, seats, people, belongings) in [("Oak", 4, 1, 0), ("Elm", 6, 2, 2)] {
        tables.push(OldTable { id: name, name, seats })
        db.tables.put(name, OldListedTable { name, seats, position })
        signature = Private("staff", Signature { counter_id: "gone", at: tx.now })
        tally = OldTally { people, belongings }
        db.counts.put(("0", name), OldCount { id: tx.new_id(), replaces: none, tally, signature })
      }

      slot = Slot { date: on_date("2027-03-01"), hour: 8 }
      db.rounds.put("0", OldRound { slot, started_at: tx.now - 1h, tables })
    })

    library_database.close()
  }
}

test "old rounds have the same figures, and stay under No area once their tables have one" {
  play_after(
    () => save_old_library() catch e { panic("{e}") },
    () => {
      manager = signed_in("manager")
      expect manager.send(Server.spreadsheet.of_rounds(1, false)).lines()[1..]
        == ["2027-03-01,8,10,3,2,yes,5,2,1,0,7,3,2,1,Whole library,0"]
      for name in ["Oak", "Elm"] { move_to_area(manager, name, "Children") }
      tab = manager.open_tab("/patterns")
      for screen in ["Patterns", "By day"] {
        tab.click(screen)
        expect tab.texts(css(".bar")) == ["5", "2", "1", "0"]
        expect tab.count(css(".area-picker, h3")) == 0
      }

      round = manager.send(Server.rounds.start())
      for name in ["Oak", "Elm"] { count(manager, round, name, 0) }
      tab.reload()
      (area, empty_seats) = each(("No area", "5"), ("Children", "10"))
      choose(tab, area)
      expect bars(tab, "empty") == empty_seats
    },
  )
}

// Extra spaces were once saved as part of a table's name.
fn save_old_twins() {
  with saved_state.Store = library_database.open(store_options) {
    library_database.change(rules.no_caller(), (db, _) => {
      for position, name in ["Big oak", "Big  oak"] {
        db.tables.put(name, OldListedTable { name, seats: 4, position })
      }
    })

    library_database.close()
  }
}

test "tables whose names differ only in their spaces still open" {
  play_after(
    () => save_old_twins() catch e { panic("{e}") },
    () => {
      listed = signed_in("manager").send(Server.tables.list())
      expect listed.map(it => it.name) == ["Big oak", "Big  oak"]
    },
  )
}
