import tasks
import test_tabs
import server/scenarios { anonymous, checkpoint, kill, start, wait }
import ./account
import ./main { play }
import ./reset
import ./roles { Role }
import ./helpers/accounts {
  id_of, invited, inviters, link_works, listed_names, mailed_code, send_invitation, signed_in,
}

with scenarios

test "staff can't list people, invite them, give a role or disable anyone" {
  play(() => {
    ((ann, _), _, _) = (invited("ann", :staff), invited("bo", :staff), invited("vi", :viewer))
    expect ann.send(Server.people.list()) fails e and e.kind is :forbidden
    for role in Role.all {
      inviting = Server.people.invite("cy", "cy@example.com", role)
      expect ann.send(inviting) fails e and e.kind is :forbidden
    }

    for person in signed_in("manager").send(Server.people.list()) {
      expect ann.send(Server.people.set_role(person.id, :staff)) fails e and e.kind is :forbidden
      expect ann.send(Server.people.set_disabled(person.id, true)) fails e and e.kind is :forbidden
    }
  })
}

test "a manager can disable another, even the first, but not themselves" {
  play(() => {
    ((ann, ann_id), first) = (invited("ann", :manager), signed_in("manager"))
    ann.send(Server.people.set_disabled(id_of(ann, "manager"), true))
    expect first.send(Server.people.list()) fails e and e.kind is :signed_out
    expect ann.send(Server.people.set_disabled(ann_id, true)) fails e and e.kind is :forbidden
  })
}

test "neither a stranger nor someone whose invitation was withdrawn gets an account" {
  play(() => {
    (manager, since) = (signed_in("manager"), checkpoint())
    manager.send(Server.people.invite("ann", "ann@example.com", :staff))
    code = mailed_code("ann", since)
    manager.send(Server.people.withdraw(id_of(manager, "ann")))
    expect anonymous().send(Server.reset.set_password(code, "a-password")) fails _

    later = checkpoint()
    for name in ["ann", "eve"] {
      anonymous().send(Server.reset.send_link("{name}@example.com"))
    }

    wait(1m)
    expect later.outgoing_calls("MAIL").is_empty()
    expect manager.send(Server.people.list()).map(it => it.name) == ["Manager"]
  })
}

test "someone who's disabled can't sign in until they're enabled" {
  play(() => {
    (manager, (_, ann_id)) = (signed_in("manager"), invited("ann", :staff))
    manager.send(Server.people.set_disabled(ann_id, true))
    expect anonymous().send(Server.account.sign_in("ann@example.com", "a-password")) fails _
    manager.send(Server.people.set_disabled(ann_id, false))
    expect signed_in("ann").send(Server.account.me()).may_count
  })
}

test "disabling a manager withdraws their invitations for good, and nobody else's" {
  play(() => {
    (manager, (dee, dee_id)) = (signed_in("manager"), invited("dee", :manager))
    (for_max, for_sue) =
      (send_invitation(dee, "max", :manager), send_invitation(dee, "sue", :staff))
    for_tom = send_invitation(manager, "tom")
    manager.send(Server.people.set_disabled(dee_id, true))
    expect not link_works(for_max) and not link_works(for_sue)

    wait(11m)  // A second link isn't sent within ten minutes of the first.
    since = checkpoint()
    for name in ["max", "sue"] {
      anonymous().send(Server.reset.send_link("{name}@example.com"))
    }

    wait(1m)
    expect since.outgoing_calls("MAIL").is_empty()
    expect listed_names(manager) == ["Manager", "dee", "tom"] and link_works(for_tom)

    manager.send(Server.people.set_disabled(dee_id, false))
    expect not link_works(for_max)
    expect link_works(send_invitation(manager, "max", :manager))
  })
}

test "demoting a manager withdraws what they sent last, even before a restart" with test_tabs {
  play(() => {
    (manager, (dee, dee_id)) = (signed_in("manager"), invited("dee", :manager))
    (for_kim, _, for_max) =
      (send_invitation(dee, "kim"), send_invitation(dee, "lee"), send_invitation(dee, "max"))
    expect link_works(for_kim)
    for_lee = send_invitation(manager, "lee")
    kill()
    start([])
    manager.send(Server.people.set_role(dee_id, :staff))
    expect signed_in("kim").send(Server.account.me()).may_count
    expect link_works(for_lee) and not link_works(for_max)
    expect inviters(manager) == ["dee: Manager", "kim: dee", "lee: Manager", "Manager: "]
  })
}

test "an invitation that's accepted just as its sender is disabled is either used or gone" {
  play(() => {
    (manager, (dee, dee_id)) = (signed_in("manager"), invited("dee", :manager))
    code = send_invitation(dee, "max", :manager)
    simulate(only: [], () => {
      worked = tasks.map_index(2, i => if i == 0 {
        link_works(code)
      } else {
        manager.post_call(Server.people.set_disabled(dee_id, true)).status() == 200
      })

      expect worked[1] and not link_works(code)
      expect listed_names(manager).has("max") == worked[0]
    })
  })
}

test "an invitation that's sent just as its sender is removed doesn't outlast her" {
  play(() => {
    (manager, (dee, dee_id)) = (signed_in("manager"), invited("dee", :manager))
    removing =
      each(Server.people.set_disabled(dee_id, true), Server.people.set_role(dee_id, :staff))
    simulate(only: [], () => {
      _ = tasks.map_index(2, i => if i == 0 {
        dee.post_call(Server.people.invite("max", "max@example.com", :manager))
      } else {
        manager.post_call(removing)
      })

      expect listed_names(manager) == ["Manager", "dee"]
    })
  })
}
