// The manager's screen of accounts.
import test_tabs { css }
import server/scenarios { anonymous, checkpoint }
import ../account
import ../main { play }
import ../people
import ../reset
import ../helpers/accounts { mailed_code, signed_in }

with scenarios, test_tabs

test "a manager invites someone as staff, demotes them, and disables them" {
  play(() => {
    (office, since) = (signed_in("manager").open_tab("/account"), checkpoint())
    office.click("People")
    office.type("Their name", "ann")
    office.type("Their email", "ann@example.com")
    office.click("Invite")
    anonymous().send(Server.reset.set_password(mailed_code("ann", since), "a-password"))

    ann = signed_in("ann")
    expect ann.send(Server.account.me()).may_count
    office.click("Change ann@example.com")
    office.click("Make viewer")
    expect not ann.send(Server.account.me()).may_count
    office.click("Change ann@example.com")
    office.click("Disable")
    expect ann.send(Server.account.me()) fails e and e.kind is :signed_out
  })
}

test "each person's menu is in sight beside who invited them" {
  set_time_limit(2m)
  play(() => {
    manager = signed_in("manager")
    manager.send(
      Server.people.invite("Deirdre Okafor-Lindqvist", "d.okafor-l@example.com", :manager)
    )
    tab = manager.open_tab("/people")
    for width in [360, 900, 1024, 1200] {
      tab.resize(width, 800)
      expect not tab.overflows_horizontally(css(":has(> table)"))
    }
  })
}
