// These read the day's chart back, and compare it with figures that were worked out by hand.
import test_tabs { BrowserTab, css }
import server/scenarios { becomes_true }
import ../counting
import ../main { play }
import ../rounds
import ../tables
import ../helpers/accounts { invited, signed_in }
import ../helpers/charts { bars, captions }
import ../helpers/counts { add_round, count, out_of_use, saving }
import ../helpers/library { library_of, small_library }

with scenarios, test_tabs

// The comments give each table's empty seats as found, and then with belongings cleared.
fn busy_saturday() -> BrowserTab {
  manager = small_library()
  add_round(manager, "2027-02-27", 10, [(0, 0), (0, 0), (1, 0)])  // 4 6 1, and the same
  add_round(manager, "2027-02-27", 11, [(1, 0), (1, 2), (0, 1)])  // 3 3 1, and 3 5 2
  add_round(manager, "2027-02-27", 13, [(0, 0), (0, 0)])
  add_round(manager, "2027-02-27", 14, [(2, 0), (4, 0), (1, 1)])  // 2 2 0, and 2 2 1
  add_round(manager, "2027-02-27", 15, [(0, 4), (5, 0), (2, 0)])  // 0 1 0, and 4 1 0
  invited("vi").0.open_tab("/?date=2027-02-27")
}

test "each finished hour has its empty seats and its parties, and the others have no bars" {
  play(() => {
    tab = busy_saturday()
    expect bars(tab, "empty") == "11 7 4 1"
    expect bars(tab, "twos") == "5 2 2 0"
    expect bars(tab, "threes") == "3 2 0 0"
    expect bars(tab, "fours") == "2 0 0 0"
    expect captions(tab)
      == "10 AM, 11 AM, No table, Half empty, 12 PM, No round, 1 PM, Unfinished, 2 PM, No table, 3 PM, Full"
    expect tab.texts(css(".finding > *")) == [
      "At 11 AM, 7 of 12 seats were empty, with nowhere for a family of four to sit.",
      "A family of four had no table in 3 of 4 rounds. With belongings cleared, that would be 1.",
    ]

    // The tallest bar is 11, so 7 seats reach 63.6% of the way, and half of the room 54.5%.
    expect tab.attribute(css(".chosen .series-empty"), "style")?.contains("63.6%") == true
    expect tab.attribute(css(".chosen .half"), "style")?.contains("54.5") == true
  })
}

test "the switch shows the day with belongings cleared, and goes back" {
  play(() => {
    tab = busy_saturday()
    tab.click("Clear unattended belongings")
    expect bars(tab, "empty") == "11 10 5 5"
    expect bars(tab, "twos") == "5 4 2 2"
    expect bars(tab, "threes") == "3 2 0 1"
    expect bars(tab, "fours") == "2 1 0 1"
    expect tab.count(css(".gain")) == 8
    expect tab.attribute(css(".chosen .series-empty .gain"), "style")?.contains("30%") == true
    expect captions(tab) == "10 AM, 11 AM, 12 PM, No round, 1 PM, Unfinished, 2 PM, No table, 3 PM"
    expect tab.is_visible(
      "Clearing belongings at 11 AM would have left 10 of 12 seats empty, with room for a family of four."
    )

    tab.click("Clear unattended belongings")
    expect bars(tab, "empty") == "11 7 4 1" and tab.count(css(".gain")) == 0
  })
}

test "each bar and each table says in words what it shows" {
  play(() => {
    tab = busy_saturday()
    expect tab.attribute(css(".plan li:nth-child(2) .table-picture"), "aria-label")
      == "3 of 6 seats empty"
    tab.click("Clear unattended belongings")
    for (series, words) in [
      ("empty", "Empty seats: 10, up from 7"),
      ("twos", "Parties of two: 4, up from 2"),
      ("threes", "Parties of three: 2"),
      ("fours", "Parties of four: 1, up from 0"),
    ] {
      expect tab.attribute(css(".chosen .series-{series}"), "aria-label") == words
    }
  })
}

test "a day that was never worse than full opens on its latest finished round" {
  play(() => {
    manager = small_library()
    add_round(manager, "2027-02-27", 10, [(0, 0), (0, 0), (0, 0)])  // 4 6 2
    add_round(manager, "2027-02-27", 11, [(3, 0), (4, 0), (2, 0)])  // 1 2 0
    add_round(manager, "2027-02-27", 12, [(0, 0), (6, 0), (2, 0)])  // 4 0 0
    add_round(manager, "2027-02-27", 13, [(0, 0)])
    expect manager.open_tab("/?date=2027-02-27{each("", "&hour=13")}").texts(css(".finding > *"))
      == [
        "At 12 PM, 4 of 12 seats were empty, with room for a family of four.",
        "A family of four had no table in 1 of 3 rounds. Clearing belongings wouldn't have changed that.",
      ]
  })
}

test "a family that only belongings kept out still had no table" {
  play(() => {
    manager = small_library()
    add_round(manager, "2027-03-01", 9, [(0, 1), (6, 0), (2, 0)])  // 3 0 0, and 4 0 0
    tab = manager.open_tab("/")
    expect tab.is_visible(
      "A family of four had no table in 1 of 1 round. With belongings cleared, that would be 0."
    )
    tab.click("Family of 3")
    expect tab.is_visible("A family of three had a table in every round.")
  })
}

test "parties who won't share need a wholly free table, and take all of it" {
  play(() => {
    tab = busy_saturday()
    tab.click("Parties won't share a table")
    expect bars(tab, "empty") == "11 7 4 1" and bars(tab, "twos") == "2 0 0 0"
    tab.click("Clear unattended belongings")
    expect bars(tab, "twos") == "2 1 0 1" and bars(tab, "fours") == "2 0 0 1"
    expect tab.has_text(css(".finding p"), "With belongings cleared, that would be 2.")
  })
}

test "a smaller family is shut out of fewer hours, and any hour can be picked" {
  play(() => {
    tab = busy_saturday()
    tab.click("Family of 3")
    expect tab.texts(css(".finding > *")) == [
      "At 2 PM, 4 of 12 seats were empty, with nowhere for a family of three to sit.",
      "A family of three had no table in 2 of 4 rounds. With belongings cleared, that would be 1.",
    ]
    tab.click("3 PM")
    expect tab.is_visible("At 3 PM, 1 of 12 seats was empty, too few for a family of three.")
  })
}

test "the headline is a warning just when it says that a family had no table" {
  play(() => {
    tab = busy_saturday()
    for (control, is_warning) in [
      ("10 AM", false),
      ("11 AM", true),
      ("2 PM", true),
      ("3 PM", true),
      ("Clear unattended belongings", false),
    ] {
      tab.click(control)
      expect tab.is_visible(css(".finding h2.warning")) == is_warning
    }
  })
}

test "the room shows each seat of the chosen hour, and the tables that a family could take" {
  play(() => {
    tab = busy_saturday()
    expect tab.texts(css(".stats dd")) == ["2", "3", "7", "0"]
    expect tab.count(css(".plan .holds-person")) == 2
      and tab.count(css(".plan .holds-nothing")) == 7
    tab.click("Clear unattended belongings")
    expect tab.texts(css(".stats dd")) == ["2", "3", "10", "1"]
    expect tab.count(css(".plan .holds-nothing")) == 10
      and tab.texts(css(".has-room .name")) == ["Oak"]
    tab.click("10 AM")
    expect tab.texts(css(".has-room .name")) == ["Window", "Oak"]
  })
}

test "the room marks just the tables that a family could take, whichever switches are on" {
  play(() => {
    manager = small_library()
    add_round(manager, "2027-03-01", 9, [(0, 1), (1, 0), (0, 0)])  // 3 5 2, and 4 5 2
    tab = manager.open_tab("/")
    for (control, marked) in [
      ("Family of 4", "1: Oak, Room for 4"),
      ("Parties won't share a table", "0: "),
      ("Family of 2", "1: Nook, Room for 2"),
      ("Clear unattended belongings", "2: Window, Room for 2, Nook, Room for 2"),
      ("Family of 4", "1: Window, Room for 4"),
      ("Parties won't share a table", "2: Window, Room for 4, Oak, Room for 4"),
    ] {
      tab.click(control)
      marks = tab.texts(css(".has-room .name, .plan small")).join(", ")
      expect "{tab.texts(css(".stats dd"))[3]}: {marks}" == marked
    }
  })
}

test "a table that's out of use is marked, and an hour with none in use has no seats" {
  play(() => {
    manager = small_library()
    add_round(manager, "2027-02-27", 10, [(2, 0), out_of_use, (0, 0)])  // 2 - 2
    add_round(manager, "2027-02-27", 11, [(0, 0), out_of_use, (2, 0)])  // 4 - 0
    add_round(manager, "2027-02-27", 12, [out_of_use, out_of_use, out_of_use])
    tab = manager.open_tab("/?date=2027-02-27")
    expect bars(tab, "empty") == "4 4" and bars(tab, "fours") == "0 1"
    expect captions(tab) == "10 AM, No table, Half empty, 11 AM, 12 PM, No seats"
    expect tab.texts(css(".finding > *")) == [
      "At 10 AM, 4 of 6 seats were empty, with nowhere for a family of four to sit.",
      "A family of four had no table in 1 of 2 rounds. Clearing belongings wouldn't have changed that. 1 round with no seats is left out.",
    ]
    expect tab.texts(css(".stats dd")) == ["2", "0", "4", "0", "6"]
    expect tab.texts(css(".plan .name, .plan small")) == ["Window", "Oak", "Out of use", "Nook"]
    expect tab.count(css(".plan .holds-nothing")) == 4

    tab.click("Family of 2")  // No hour shuts them out, so it's the latest that had seats.
    expect tab.is_visible("The room at 11 AM")
    tab.click("12 PM")
    expect tab.is_visible("At 12 PM, every table was out of use.")
    expect tab.count(css(".plan .out-of-use")) == 3
  })
}

test "a day that never had a table in use doesn't say that a family always had one" {
  play(() => {
    manager = small_library()
    add_round(manager, "2027-03-01", 8, [out_of_use, out_of_use, out_of_use])
    add_round(manager, "2027-03-01", 9, [out_of_use])
    tab = manager.open_tab("/")
    expect tab.texts(css(".finding > *")) == ["At 8 AM, every table was out of use."]
    expect captions(tab) == "8 AM, No seats, 9 AM, Unfinished" and bars(tab, "empty") == ""
  })
}

test "a chart that's open gains a round as its last table is counted" {
  play(() => {
    tab = busy_saturday()
    tab.click("Later day")
    expect tab.is_visible("No rounds on this day") and not tab.is_visible("Go and count")
    manager = signed_in("manager")
    round = manager.send(Server.rounds.start())
    for name in ["Window", "Oak"] { count(manager, round, name, 1) }
    expect becomes_true(5s, () => tab.is_visible("No finished rounds on this day"))
    count(manager, round, "Nook", 2)
    expect becomes_true(5s, () => bars(tab, "empty") == "8")
    tab.click("Earlier day")
    expect bars(tab, "empty") == "11 7 4 1"
  })
}

test "a new manager is shown where to begin" {
  play(() => {
    tab = signed_in("manager").open_tab("/")
    tab.click("Set up the library")
    expect tab.address() == "/tables"
    expect small_library().open_tab("/").is_visible("Go and count")
  })
}

test "53 of 118 empty seats with no table is a warning" {
  play(() => {
    manager = library_of([])
    manager.send(Server.tables.add("T", 4, 29))
    manager.send(Server.tables.add("Nook", 2, 1))
    round = manager.send(Server.rounds.start())
    for at, line in manager.send(Server.counting.sheet_for(round)).lines {
      manager.send(saving(round, line, if at < 5 { 3 } else { 2 }))
    }

    expect manager.open_tab("/").texts(css(".finding h2.warning"))
      == ["At 9 AM, 53 of 118 seats were empty, with nowhere for a family of four to sit."]
  })
}
