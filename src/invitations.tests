// An invitation lasts only while its sender is a manager.
import tasks
import test_tabs
import server/scenarios { anonymous, checkpoint, kill, start, wait }
import ./account
import ./main { play }
import ./people
import ./reset
import ./helpers/accounts { invite, invited, inviters, link_works, listed_names, signed_in }

with scenarios

test "disabling a manager withdraws their invitations for good, and nobody else's" {
  play(() => {
    (manager, (dee, dee_id)) = (signed_in("manager"), invited("dee", :manager))
    (for_max, for_sue) = (invite(dee, "max", :manager), invite(dee, "sue", :staff))
    for_tom = invite(manager, "tom")
    manager.send(Server.people.set_disabled(dee_id, true))
    expect not link_works(for_max) and not link_works(for_sue)

    wait(11m)  // A second link isn't sent within ten minutes of the first.
    since = checkpoint()
    for name in ["max", "sue"] {
      anonymous().send(Server.reset.send_link("{name}@example.com"))
    }

    wait(1m)
    expect since.outgoing_calls("MAIL").is_empty()
    expect listed_names(manager) == ["Manager", "dee", "tom"] and link_works(for_tom)

    manager.send(Server.people.set_disabled(dee_id, false))
    expect not link_works(for_max)
    expect link_works(invite(manager, "max", :manager))
  })
}

test "demoting a manager withdraws what they sent last, even before a restart" with test_tabs {
  play(() => {
    (manager, (dee, dee_id)) = (signed_in("manager"), invited("dee", :manager))
    (for_kim, _, for_max) = (invite(dee, "kim"), invite(dee, "lee"), invite(dee, "max"))
    expect link_works(for_kim)
    for_lee = invite(manager, "lee")
    kill()
    start([])
    manager.send(Server.people.set_role(dee_id, :staff))
    expect signed_in("kim").send(Server.account.me()).may_count
    expect link_works(for_lee) and not link_works(for_max)
    expect inviters(manager) == ["dee: Manager", "kim: dee", "lee: Manager", "Manager: "]
  })
}

test "an invitation that's accepted just as its sender is disabled is either used or gone" {
  play(() => {
    (manager, (dee, dee_id)) = (signed_in("manager"), invited("dee", :manager))
    code = invite(dee, "max", :manager)
    simulate(only: [], () => {
      worked = tasks.map_index(2, i => if i == 0 {
        link_works(code)
      } else {
        manager.post_call(Server.people.set_disabled(dee_id, true)).status() == 200
      })

      expect worked[1] and not link_works(code)
      expect listed_names(manager).has("max") == worked[0]
    })
  })
}

test "an invitation that's sent just as its sender is removed doesn't outlast her" {
  play(() => {
    (manager, (dee, dee_id)) = (signed_in("manager"), invited("dee", :manager))
    removing =
      each(Server.people.set_disabled(dee_id, true), Server.people.set_role(dee_id, :staff))
    simulate(only: [], () => {
      _ = tasks.map_index(2, i => if i == 0 {
        dee.post_call(Server.people.invite("max", "max@example.com", :manager))
      } else {
        manager.post_call(removing)
      })

      expect listed_names(manager) == ["Manager", "dee"]
    })
  })
}
