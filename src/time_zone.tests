import test_tabs { open_blank_tab, role }
import server/scenarios
import ./main { play }
import ./helpers/accounts { sign_in_by_form, signed_in }
import ./helpers/library { set_zone }

with scenarios

test "a manager takes their device's time zone, or finds one by its city" with test_tabs {
  play(() => {
    manager = signed_in("manager")
    tab = open_blank_tab()
    tab.set_time_zone("Asia/Singapore")
    tab.visit("/tables")
    sign_in_by_form(tab, "manager", "a-password")
    tab.click("Use this device's, Asia/Singapore")
    tab.click("Save time zone")
    expect manager.send(Server.time_zone.chosen()) == "Asia/Singapore"

    tab.type("Time zone", "new york")
    tab.click(role(:option, "America/New York"))
    tab.click("Save time zone")
    expect manager.send(Server.time_zone.chosen()) == "America/New_York"
  })
}

test "a time zone that doesn't exist is refused" {
  play(() => {
    expect set_zone(signed_in("manager"), each("Mars/Olympus", "")) fails e
      and e.message == "Choose a time zone from the list."
  })
}
