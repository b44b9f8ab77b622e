// README.md's example, press by press.
import test_tabs { css, in_row, open_blank_tab }
import server/scenarios
import ../main { play }
import ../helpers/accounts { sign_in_by_form }
import ../helpers/sheet { finish }

with scenarios, test_tabs

test "a newcomer lists three tables, counts a round and reads the headline" {
  play(() => {
    tab = open_blank_tab()
    tab.set_time_zone("Europe/London")
    tab.visit("/")
    sign_in_by_form(tab, "manager", "a-password")
    tab.click("Set up the library")
    for (field, typed) in [("Name", "Window"), ("Seats at each", "4"), ("How many", "3")] {
      tab.type(field, typed)
    }

    for button in ["Add", "Use this device's, Europe/London", "Save time zone"] {
      tab.click(button)
    }

    for button in ["Rounds", "Start counting"] { tab.click(button) }
    for (name, number) in [
      ("Window 1", "People: 1"),
      ("Window 2", "People: 1"),
      ("Window 3", "Only belongings: 1"),
    ] {
      tab.click(in_row(name, number))
      finish(tab, in_row(name, "Save"))
    }

    tab.click("See it on the chart")
    expect tab.texts(css(".finding h2"))
      == ["At 9 AM, 9 of 12 seats were empty, with nowhere for a family of four to sit."]
    tab.click("Clear unattended belongings")
    expect tab.texts(css(".finding h2")) == [
      "Clearing belongings at 9 AM would have left 10 of 12 seats empty, with room for a family of four.",
    ]
  })
}
