// The screen where staff start or join a round, and find the earlier ones.
import test_tabs { css }
import server/scenarios { wait }
import ../main { play }
import ../rounds
import ../helpers/accounts { invited }
import ../helpers/counts { add_round, count, on_date }
import ../helpers/library { small_library }

with scenarios, test_tabs

test "Ann starts a round, and Bo can still join it once the hour has turned" {
  play(() => {
    (manager, (ann, _), (bo, _)) = (small_library(), invited("Ann", :staff), invited("Bo", :staff))
    wait(55m)
    first = ann.open_tab("/rounds")
    expect not first.is_visible("Add an earlier round")
    first.click("Start counting")
    expect first.texts(css("h1")) == ["9 AM round"] and not first.is_visible("Delete round")
    first.close()
    round = ann.send(Server.rounds.start())
    count(manager, round, "Window", 1)
    count(ann, round, "Oak", 1)

    wait(10m)
    second = bo.open_tab("/rounds")
    expect second.texts(css(".call hgroup > *"))
      == ["10 AM round", "Nobody has started it yet.", "9 AM round", "2 of 3 tables counted"]
    expect second.texts(css("tbody tr > *"))
      == ["Mar 1, 2027, 9 AM", "1 table not counted", "Ann and Manager"]
    second.click("Join in")
    expect second.address() == "/rounds/{round}"
  })
}

test "a manager adds a round from paper, which is listed by its hour, and deletes it" {
  play(() => {
    manager = small_library()
    _ = manager.send(Server.rounds.start())
    tab = manager.open_tab("/rounds")
    tab.click("Add an earlier round")
    tab.type("Day", "2027-02-27")
    tab.type("Hour", "15")
    tab.click("Add round")
    tab.click("Rounds")
    expect tab.texts(css(".row-link")) == ["Mar 1, 2027, 9 AM", "Feb 27, 2027, 3 PM"]
    expect tab.texts(css(".call h2")) == ["9 AM round"]
    tab.click("Feb 27, 2027, 3 PM")
    tab.click("Delete round")
    tab.click("Delete")
    expect tab.texts(css(".row-link")) == ["Mar 1, 2027, 9 AM"]
  })
}

test "the second page of rounds starts where the first ends" {
  play(() => {
    manager = small_library()
    for day in 1..=27 {
      _ = manager.send(Server.rounds.add_earlier(on_date("2027-02-01").with_day(day), 9))
    }

    tab = manager.open_tab("/rounds")
    expect tab.texts(css(".row-link")).last() == "Feb 3, 2027, 9 AM"
    tab.click("Next page")
    expect tab.texts(css(".row-link")) == ["Feb 2, 2027, 9 AM", "Feb 1, 2027, 9 AM"]
  })
}

test "a finished round is listed as charted, and leads to its own hour on the chart" {
  play(() => {
    manager = small_library()
    for hour in [10, 11] {
      add_round(manager, "2027-02-27", hour, [(0, 0), (1, 0), (2, 0)])
    }

    tab = manager.open_tab("/rounds")
    expect tab.texts(css("tbody .status")) == ["On the charts", "On the charts"]
    tab.click("Feb 27, 2027, 10 AM")
    tab.click("See it on the chart")
    expect tab.is_visible("The room at 10 AM")
  })
}
