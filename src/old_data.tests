// Scenes on accounts that were saved before invitations had senders, or names were kept apart.
import io
import test_tabs
import server/members
import server/password_reset
import server/rules
import server/saved_state
import server/scenarios { Checkpoint }
import server/store
import ./account
import ./main { play_after }
import ./people
import ./roles { Role }
import ./rounds
import ./state { UserName, store_options }
import ./helpers/accounts {
  added_at_start, id_of, invite, inviters, link_works, listed_names, mailed_code, own_name, rename,
  signed_in,
}
import ./helpers/counts { count }
import ./helpers/library { small_library }

with scenarios

// All that was saved about a person then.
type OldState { names: store.Table<Text, UserName> = store.Table() }

OldState is store.Tables

OldState is saved_state.Stored {
  keeps_members = true
  keeps_jobs = true

  fn rules(_before: OldState, _after: OldState, edit _tx: saved_state.Tx) {}
}

const old_database = saved_state.Database<OldState>.new()

// `user` is what comes before the @ in their address.
data OldAccount { user: Text, name: UserName, role: Role, is_invited: Bool = false }

const with_invitations: List<OldAccount> = [
  OldAccount { user: "manager", name: "Manager", role: :manager },
  OldAccount { user: "dee", name: "Dee", role: :manager },
  OldAccount { user: "ann", name: "Ann", role: :staff },
  OldAccount { user: "pat", name: "Pat", role: :staff, is_invited: true },
  OldAccount { user: "kim", name: "Kim", role: :staff, is_invited: true },
]

const with_shared_names: List<OldAccount> = [
  OldAccount { user: "manager", name: "Manager", role: :manager },
  OldAccount { user: "bo", name: "Bo", role: :staff },
  OldAccount { user: "bob", name: "Bo", role: :staff },
  OldAccount { user: "boris", name: " bo ", role: :staff, is_invited: true },
]

fn save_old(accounts: [OldAccount]) {
  if io.exists("saved-old-accounts") { return }  // The server is being restarted.
  io.save("saved-old-accounts", "")
  with saved_state.Store = old_database.open(store_options) {
    password = members.hash_password("a-password", old_database)
    old_database.change(rules.no_caller(), (db, tx) => {
      permission = members.allowed_by_app()
      for account in accounts {
        email = "{account.user}@example.com"
        id = if account.is_invited {
          password_reset.invite(edit tx, email, permission, old_database).id
        } else {
          members.add_account(edit tx, email, password, old_database).id
        }

        members.set_role(edit tx, id, account.role.rank(), permission, old_database)
        db.names.put(id, account.name)
      }
    })

    old_database.close()
  }
}

fn play_on(accounts: [OldAccount], scene: fn()) {
  play_after(() => save_old(accounts) catch e { panic("{e}") }, scene)
}

fn first_code(user: Str) -> Text { mailed_code(user, Checkpoint {}) }

test "an invitation with no known sender goes when any manager is disabled or demoted" {
  play_on(with_invitations, () => {
    (manager, for_pat) = (signed_in("manager"), first_code("pat"))
    (ann_id, dee_id) = (id_of(manager, "ann"), id_of(manager, "dee"))
    expect link_works(first_code("kim"))
    for_tom = invite(manager, "tom", :manager)

    // None of these takes a manager away.
    manager.send(Server.people.set_disabled(ann_id, true))
    manager.send(Server.people.set_role(ann_id, :viewer))
    manager.send(Server.people.set_role(dee_id, :manager))
    manager.send(Server.people.set_disabled(dee_id, false))
    manager.send(Server.people.set_role(id_of(manager, "tom"), :staff))
    expect listed_names(manager).has("Pat")

    manager.send(
      each(Server.people.set_disabled(dee_id, true), Server.people.set_role(dee_id, :staff))
    )
    expect listed_names(manager).sorted() == ["Ann", "Dee", "Kim", "Manager", "tom"]
    expect link_works(for_tom) and not link_works(for_pat)
  })
}

test "People shows no inviter for anyone, until their invitation is sent again" with test_tabs {
  play_on(with_invitations, () => {
    manager = signed_in("manager")
    expect link_works(first_code("kim"))
    expect inviters(manager) == ["Ann: ", "Dee: ", "Kim: ", "Manager: ", "Pat Invited: "]
    signed_in("dee").send(Server.people.invite("Pat", "pat@example.com", :staff))
    expect inviters(manager) == ["Ann: ", "Dee: ", "Kim: ", "Manager: ", "Pat Invited: Dee"]
  })
}

test "accounts that already share a name work as before, and nobody else can take it" {
  play_on(with_shared_names, () => {
    manager = small_library()
    round = manager.send(Server.rounds.start())
    for user in ["bo", "bob"] {
      count(signed_in(user), round, "Oak", 1)
      manager.send(Server.people.set_role(id_of(manager, user), :manager))
      expect signed_in(user).send(Server.account.me()).may_manage
    }

    manager.send(Server.people.invite("Bo", "boris@example.com", :viewer))
    rename(signed_in("bob"), "BO")
    expect listed_names(manager).sorted() == ["BO", "Bo", "Bo", "Manager"]
    expect own_name(added_at_start("second")) == "Manager 2"

    rename(signed_in("bob"), "Bob")
    expect rename(signed_in("bob"), "Bo") fails e and e.message == "Someone already has that name."
  })
}
