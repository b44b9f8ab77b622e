// Signing in, and the screen for one's own name and password.
import test_tabs { open_tab }
import server/scenarios
import ../account
import ../main { play }
import ../helpers/accounts { invited, sign_in_by_form, signed_in }

with scenarios, test_tabs

const taken = "Someone already has that name."

test "signing in takes the right password, which its owner can change" {
  play(() => {
    (_, tab) = (invited("ann"), open_tab("/"))
    sign_in_by_form(tab, "ann", "a-wrong-one")
    expect tab.is_visible("Those details don't match an account.")
    sign_in_by_form(tab, "ann", "a-password")
    tab.visit("/account")
    tab.type("Current password", "a-password")
    tab.type("New password", "another-password")
    tab.click("Change password")
    expect tab.is_visible("Your password has been changed.")
  })
}

test "someone changes the name that their colleagues see" {
  play(() => {
    manager = signed_in("manager")
    tab = manager.open_tab("/account")
    tab.type("Your name", "Meg Okafor")
    tab.click("Save name")
    expect manager.send(Server.account.me()).name == "Meg Okafor"
  })
}

test "both forms say that a name is taken, and keep what was typed" {
  play(() => {
    (tab, _) = (signed_in("manager").open_tab("/account"), invited("bo"))
    tab.type("Your name", "Bo")
    tab.click("Save name")
    expect tab.is_visible(taken) and tab.value("Your name") == "Bo"

    tab.visit("/people")
    tab.type("Their name", "Bo")
    tab.type("Their email", "new@example.com")
    tab.click("Invite")
    expect tab.is_visible(taken) and tab.value("Their email") == "new@example.com"
  })
}
