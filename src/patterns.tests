import server/scenarios
import ./main { play }
import ./spreadsheet
import ./helpers/counts { add_round }
import ./helpers/library { small_library }

with scenarios

test "a week is today and the six days before it, from the first hour to the latest" {
  play(() => {
    manager = small_library()
    for (date, hour) in [("2027-02-22", 23), ("2027-02-23", 0), ("2027-03-01", 9)] {
      add_round(manager, date, hour, [(0, 0), (0, 0), (0, 0)])
    }

    week = manager.send(Server.patterns.over_weeks(1, 4, false)).week
    expect week.map(it => (it.weekday, Int(it.hour))) == [(2, 0), (1, 9)]
    rows = manager.send(Server.spreadsheet.of_rounds(1, false))
    expect rows.lines()[1..] == [
      "2027-02-23,0,12,0,0,yes,12,6,3,2,12,6,3,2,Whole library,0",
      "2027-03-01,9,12,0,0,yes,12,6,3,2,12,6,3,2,Whole library,0",
    ]
  })
}
