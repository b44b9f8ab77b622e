import test_tabs
import server/scenarios
import ./main { play }
import ./helpers/counts { month_of_rounds }

test "a viewer downloads a row for each finished round" with scenarios, test_tabs {
  play(() => {
    viewer = month_of_rounds()
    expect viewer.send(Server.spreadsheet.of_rounds(4, false)).lines() == [
      "Date,Hour,Seats,People,Belongings,Tables shared,Empty seats,Parties of 2,Parties of 3,Parties of 4,Empty seats if cleared,Parties of 2 if cleared,Parties of 3 if cleared,Parties of 4 if cleared,Areas,Seats out of use",
      "2027-02-02,15,12,0,0,yes,12,6,3,2,12,6,3,2,Whole library,0",
      "2027-02-20,14,12,2,3,yes,7,2,2,0,10,4,2,1,Whole library,0",
      "2027-02-27,14,12,6,2,yes,4,2,0,0,6,2,1,0,Whole library,0",
    ]

    tab = viewer.open_tab("/patterns?weeks=1")
    tab.click("Parties won't share a table")
    tab.click("Download CSV")
    expect tab.downloads()[0].body
      .contains("use\r\n2027-02-27,14,12,6,2,no,4,0,0,0,6,0,0,0,Whole library,0")
  })
}
