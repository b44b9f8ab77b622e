import server/scenarios { anonymous, checkpoint, wait }
import ./account
import ./main { play }
import ./reset
import ./roles { Role }
import ./helpers/accounts { id_of, invited, mailed_code, signed_in }

test "staff can't list people, invite them, give a role or disable anyone" with scenarios {
  play(() => {
    ((ann, _), _, _) = (invited("ann", :staff), invited("bo", :staff), invited("vi", :viewer))
    expect ann.send(Server.people.list()) fails e and e.kind is :forbidden
    for role in Role.all {
      inviting = Server.people.invite("cy", "cy@example.com", role)
      expect ann.send(inviting) fails e and e.kind is :forbidden
    }

    for person in signed_in("manager").send(Server.people.list()) {
      expect ann.send(Server.people.set_role(person.id, :staff)) fails e and e.kind is :forbidden
      expect ann.send(Server.people.set_disabled(person.id, true)) fails e and e.kind is :forbidden
    }
  })
}

test "a manager can disable another, even the first, but not themselves" with scenarios {
  play(() => {
    ((ann, ann_id), first) = (invited("ann", :manager), signed_in("manager"))
    ann.send(Server.people.set_disabled(id_of(ann, "manager"), true))
    expect first.send(Server.people.list()) fails e and e.kind is :signed_out
    expect ann.send(Server.people.set_disabled(ann_id, true)) fails e and e.kind is :forbidden
  })
}

test "neither a stranger nor someone whose invitation was withdrawn gets an account"
    with scenarios {
  play(() => {
    (manager, since) = (signed_in("manager"), checkpoint())
    manager.send(Server.people.invite("ann", "ann@example.com", :staff))
    code = mailed_code("ann", since)
    manager.send(Server.people.withdraw(id_of(manager, "ann")))
    expect anonymous().send(Server.reset.set_password(code, "a-password")) fails _

    later = checkpoint()
    for name in ["ann", "eve"] {
      anonymous().send(Server.reset.send_link("{name}@example.com"))
    }

    wait(1m)
    expect later.outgoing_calls("MAIL").is_empty()
    expect manager.send(Server.people.list()).map(it => it.name) == ["Manager"]
  })
}

test "someone who's disabled can't sign in until they're enabled" with scenarios {
  play(() => {
    (manager, (_, ann_id)) = (signed_in("manager"), invited("ann", :staff))
    manager.send(Server.people.set_disabled(ann_id, true))
    expect anonymous().send(Server.account.sign_in("ann@example.com", "a-password")) fails _
    manager.send(Server.people.set_disabled(ann_id, false))
    expect signed_in("ann").send(Server.account.me()).may_count
  })
}
