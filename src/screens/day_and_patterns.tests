// What By day and Patterns share: the choice of areas, and what they say of rounds with no seats.
// The figures were worked out by hand. Children has Oak (4 seats) and Elm (6), Silent has Ash (4)
// and Yew (2), and Fir (4) has no area.
import test_tabs { BrowserTab, css, in_row, role }
import server/scenarios { TestClient, kill, start, wait }
import ../counting
import ../main { play }
import ../rounds
import ../tables
import ../helpers/accounts { invited }
import ../helpers/charts {
  bars, captions, choose, download, has_overlapping_figures, open_hour, table_rows,
}
import ../helpers/counts {
  Found, add_round, count, line_for, on_date, out_of_use, put_out_of_use, saving, walk_round,
}
import ../helpers/library { library_with_areas, move_to_area, renaming, small_library }
import ../helpers/sheet { finish }

with scenarios, test_tabs

// Each is the people and belongings at Oak, Elm, Ash, Yew and Fir.
const at_ten: List<Found> = [(1, 0), (2, 2), (0, 0), (1, 0), (3, 0)]
const at_eleven: List<Found> = [(1, 0), (2, 2), out_of_use, (1, 0), (2, 0)]
const at_noon: List<Found> = [out_of_use, out_of_use, (0, 0), (0, 0), (0, 0)]

// Waits for the next hour, and returns the id of its round.
fn next_round(counter: TestClient, counts: [Found]) -> Text {
  wait(1h)
  walk_round(counter, counts)
}

// Returns the manager, once the noon round is finished.
fn three_rounds() -> TestClient {
  manager = library_with_areas()
  for counts in [at_ten, at_eleven, at_noon] { _ = next_round(manager, counts) }
  manager
}

fn offered(tab: BrowserTab) -> List<Text> {
  tab.click("Areas")
  names = tab.texts(css("[role=option]"))
  tab.press("escape")
  names
}

test "a free table in the silent room no longer hides a packed children's corner" {
  play(() => {
    (manager, (viewer, _)) = (library_with_areas(), invited("vi"))
    _ = next_round(manager, at_ten)
    tab = [manager, viewer][each(0, 1)].open_tab("/")
    expect tab.is_visible("Showing the whole library") and open_hour(tab) == "11, 4, 2, 1, 10 AM"
    expect tab.has_text(css(".finding h2"), "11 of 20 seats")
    expect offered(tab) == ["Whole library", "Children", "Silent", "No area"]

    choose(tab, "Children")
    expect tab.is_visible("Showing Children")
    expect open_hour(tab) == "5, 2, 1, 0, 10 AM, No table, Half empty"
    expect tab.texts(css(".finding > *")) == [
      "At 10 AM, 5 of 10 seats were empty, with nowhere for a family of four to sit.",
      "A family of four had no table in 1 of 1 round. With belongings cleared, that would be 0.",
    ]
    expect tab.texts(css(".stats dd")) == ["3", "2", "5", "0"]
    expect tab.texts(css(".plan .name")) == ["Oak", "Elm"]
    tab.click("Clear unattended belongings")
    expect open_hour(tab) == "7, 3, 2, 1, 10 AM"
    tab.click("Clear unattended belongings")

    choose(tab, "No area")
    expect tab.is_visible("Showing Children and No area")
    expect open_hour(tab) == "6, 2, 1, 0, 10 AM, No table"
    expect tab.has_text(css(".finding h2"), "6 of 14 seats")
    tab.click(css(".chip:first-of-type .chip-remove"))
    expect open_hour(tab) == "1, 0, 0, 0, 10 AM, Full"
    choose(tab, "Whole library")
    expect open_hour(tab) == "11, 4, 2, 1, 10 AM"
  })
}

test "Ann is shown that Bo found a table out of use and keeps that, and a viewer isn't told who" {
  play(() => {
    (manager, (bo, _)) = (library_with_areas(), invited("Bo", :staff))
    _ = next_round(manager, at_ten)
    round = next_round(manager, at_eleven[..2])
    for (name, people) in [("Yew", 1), ("Fir", 2)] { count(manager, round, name, people) }
    ann = invited("Ann", :staff).0.open_tab("/rounds/{round}")
    ann.click(in_row("Ash", "People: 2"))
    put_out_of_use(bo, round, "Ash")
    wait(2s)
    expect ann.texts(css(".clash p")) == ["Theirs: Out of use", "Yours: 2 people, 2 empty"]
    ann.click("Keep theirs")

    tab = invited("vi").0.open_tab("/")
    expect open_hour(tab) == "8, 3, 1, 0, 11 AM, No table, Half empty"
    expect tab.has_text(css(".finding h2"), "8 of 16 seats")
    expect tab.texts(css(".plan li:has(.out-of-use)")) == ["Ash Out of use"]
    expect not tab.screen().contains("Bo")
    tab.click("Clear unattended belongings")
    expect open_hour(tab) == "10, 4, 2, 1, 11 AM"
  })
}

test "an area waits for the whole round, and has no seats if all its tables are out of use" {
  play(() => {
    (manager, (ann, _)) = (library_with_areas(), invited("Ann", :staff))
    for counts in [at_ten, at_eleven] { _ = next_round(manager, counts) }
    round = next_round(manager, [])
    expect line_for(ann, round, "Ash").count is none
    sheet = ann.open_tab("/rounds/{round}")
    sheet.type("Area", "Silent")
    for name in ["Ash", "Yew"] { finish(sheet, in_row(name, "Save as empty")) }
    expect sheet.is_visible("2 of 5 tables counted")
    tab = ann.open_tab("/")
    choose(tab, "Silent")
    expect captions(tab) == "10 AM, 11 AM, Full, 12 PM, Unfinished"

    for name in ["Oak", "Elm"] { put_out_of_use(ann, round, name) }
    count(ann, round, "Fir", 0)
    wait(2s)
    expect open_hour(tab) == "6, 3, 1, 1, 12 PM"
    choose(tab, "Whole library")
    expect tab.is_visible("The room at 11 AM")
    tab.click("12 PM")
    expect open_hour(tab) == "10, 5, 2, 2, 12 PM" and tab.has_text(css(".finding h2"), "10 of 10")
    choose(tab, "Children")
    expect open_hour(tab) == "12 PM, No seats" and bars(tab, "empty") == "5 5"
  })
}

test "a day offers the areas of its rounds and any that are chosen, by their names today" {
  play(() => {
    manager = library_with_areas()
    manager.send(Server.tables.add("Pine", 2, 1, "Attic"))
    move_to_area(manager, "Pine", "Silent")
    tab = manager.open_tab("/")
    expect not tab.is_visible("Areas")
    _ = next_round(manager, [])
    wait(2s)
    expect offered(tab) == ["Whole library", "Children", "Silent", "No area"]
    choose(tab, "Silent")
    tab.type("Day", "2027-02-01")
    _ = manager.send(renaming(manager, "Silent", "Quiet"))
    wait(2s)
    expect tab.is_visible("Showing Quiet") and offered(tab) == ["Whole library"]
  })
}

test "an area can be found by typing, and a hidden choice of No area is still named" {
  play(() => {
    tab = three_rounds().open_tab("/")
    tab.type("Areas", "no a")
    expect tab.texts(css("[role=option]")) == ["No area"]
    tab.click(role(:option, "No area"))
    tab.press("escape")
    expect offered(tab) == ["Whole library", "Children", "Silent"]
    tab.type("Day", "2027-02-01")
    expect tab.is_visible("Showing No area") and not tab.is_visible("Areas")
  })
}

test "areas that are called all and none are chosen like any others" {
  play(() => {
    manager = library_with_areas()
    for (name, area) in [("Oak", "all"), ("Ash", "none")] { move_to_area(manager, name, area) }
    _ = walk_round(manager, [(1, 0), (0, 0), (0, 0), (0, 0), (0, 0)])
    tab = manager.open_tab("/")
    choose(tab, "all")
    expect tab.is_visible("At 9 AM, 3 of 4 seats were empty, too few for a family of four.")
    choose(tab, "none")
    expect tab.is_visible("At 9 AM, 7 of 8 seats were empty, with room for a family of four.")
  })
}

test "a move changes no round that has begun, and a new name shows in all of them" {
  play(() => {
    manager = three_rounds()
    at_one = next_round(manager, at_ten[..4])
    move_to_area(manager, "Oak", " SILENT ")
    _ = manager.send(renaming(manager, "Children", "Kids"))
    kill()
    start([])
    count(manager, at_one, "Fir", 3)
    _ = next_round(manager, at_ten)

    tab = manager.open_tab("/")
    choose(tab, "Kids")
    expect bars(tab, "empty") == "5 5 5 2" and bars(tab, "threes") == "1 1 1 0"
    tab.click("1 PM")
    expect tab.texts(css(".plan .name")) == ["Oak", "Elm"]
    tab.click(css(".chip:first-of-type .chip-remove"))
    choose(tab, "Silent")
    tab.click("2 PM")
    expect tab.texts(css(".plan .name")) == ["Oak", "Ash", "Yew"]
  })
}

test "the room's picture groups tables by area, each in the order that staff walk past them" {
  play(() => {
    manager = library_with_areas()
    _ = next_round(manager, at_ten)
    for name in ["Oak", "Yew"] { move_to_area(manager, name, "étage") }
    _ = next_round(manager, at_eleven)
    tab = manager.open_tab("/?hour=10")
    picture = css("section h3, .plan .name")
    expect tab.texts(picture).join(" ") == "Children Oak Elm Silent Ash Yew No area Fir"
    tab.click("11 AM")
    expect tab.texts(picture).join(" ") == "Children Elm étage Oak Yew Silent Ash No area Fir"
  })
}

test "Patterns and its file go by the choice, which carries between the screens" {
  play(() => {
    _ = three_rounds()
    tab = invited("vi").0.open_tab("/patterns")
    expect tab.has_text(css(".finding"), "no table in 1 of 3 rounds")
    expect table_rows(tab).has("Oak 4 2 100% 0% 0% 1") and table_rows(tab).size == 5
    expect download(tab)[1] == "2027-03-01,11,16,6,2,yes,8,3,1,0,10,4,2,1,Whole library,4"

    tab.click("By day")
    choose(tab, "Children")
    tab.click("Patterns")
    expect tab.is_visible("Showing Children")
    expect tab.has_text(css(".finding"), "no table in 2 of 2 rounds")
    expect captions(tab) == "10 AM, 1 round, 11 AM, 1 round" and bars(tab, "empty") == "5 5"
    expect tab.texts(css(".heat")) == ["1 of 1", "1 of 1"]
    expect table_rows(tab) == ["Elm 6 2 0% 100% 0% 1", "Oak 4 2 100% 0% 0% 1"]
    expect download(tab) == [
      "2027-03-01,10,10,3,2,yes,5,2,1,0,7,3,2,1,Children,0",
      "2027-03-01,11,10,3,2,yes,5,2,1,0,7,3,2,1,Children,0",
    ]

    for name in ["Silent", "No area"] { choose(tab, name) }
    expect download(tab)[2]
      == "2027-03-01,12,10,0,0,yes,10,5,2,2,10,5,2,2,Children; No area; Silent,10"
    tab.click("By day")
    expect tab.is_visible("Showing Children, Silent, and No area")
  })
}

test "a reader can go back from an area that never had a table in use" {
  play(() => {
    manager = three_rounds()
    for _ in 0..2 { _ = next_round(manager, []) }
    manager.send(Server.tables.add("Pine", 4, 1, "Café"))
    at_three = next_round(manager, at_ten)
    tab = manager.open_tab("/patterns")
    expect not offered(tab).has("Café")  // Its only round isn't finished yet.
    put_out_of_use(manager, at_three, "Pine")

    tab.click("By day")
    choose(tab, "Café")
    expect captions(tab)
      == "10 AM, No seats, 11 AM, No seats, 12 PM, No seats, 1 PM, Unfinished, 2 PM, Unfinished, 3 PM, No seats"
    expect tab.count(css(".bar, .half")) == 0
    expect tab.texts(css(".finding > *")) == ["At 3 PM, every table was out of use."]
    tab.click("10 AM")
    expect tab.texts(css(".finding > *")) == ["At 10 AM, there were no tables in the chosen areas."]
    tab.click(each("By day", "Patterns"))
    if tab.address() == "/patterns" {
      expect tab.is_visible("No seats in this time") and download(tab).is_empty()
    }

    choose(tab, "Whole library")
    expect bars(tab, "empty") == "11 8 10 11"
    tab.click("Patterns")
    expect table_rows(tab).last() == "Pine 4 0 – – – 1"
  })
}

test "on a slow network, Patterns says which areas its figures are still for" {
  play(() => {
    tab = three_rounds().open_tab("/patterns")
    tab.set_network(:late_reply(1s), only: "/_calls/")
    choose(tab, "Children")
    expect tab.is_visible("Showing the whole library") and bars(tab, "empty") == "11 8 10"
    wait(2s)
    expect tab.is_visible("Showing Children") and bars(tab, "empty") == "5 5"
  })
}

test "a spreadsheet reads an area's accents, and doesn't run its name as a formula" {
  play(() => {
    manager = three_rounds()
    _ = manager.send(renaming(manager, "Children", "=Café, 1"))
    tab = manager.open_tab("/patterns")
    _ = download(tab)
    choose(tab, "=Café, 1")
    expect download(tab)[0].ends_with(",'=Café, 1,0")
    expect tab.downloads().map(file => file.body.starts_with("\u{feff}")) == [false, true]
  })
}

const yesterday = "2027-02-28"

// Each is the people and belongings at Oak, Elm, Ash, Yew and Fir.
const all_empty: List<Found> = [(0, 0), (0, 0), (0, 0), (0, 0), (0, 0)]
const children_taken: List<Found> = [(1, 0), (3, 0), (0, 0), (0, 0), (0, 0)]
const children_out_of_use: List<Found> = [out_of_use, out_of_use, (0, 0), (0, 0), (0, 0)]

// What By day says of yesterday's rounds together, and then what Patterns says.
fn summaries(manager: TestClient, area: Str) -> List<Text> {
  tab = manager.open_tab("/?date={yesterday}")
  choose(tab, area)
  by_day = tab.texts(css(".finding p"))
  tab.click("Patterns")
  by_day + tab.texts(css(".finding h2"))
}

test "a shut room isn't among the rounds in which a family had a table" {
  play(() => {
    manager = library_with_areas()
    add_round(manager, yesterday, 9, all_empty)
    add_round(manager, yesterday, 10, children_out_of_use)
    (area, words) = each(
      (
        "Children",
        "A family of four had a table in every round that had seats. 1 round with no seats is left out.",
      ),
      ("Whole library", "A family of four had a table in every round."),
    )
    expect summaries(manager, area) == [words, words]
  })
}

test "the rounds that are left out are counted, but not one that's unfinished" {
  play(() => {
    manager = library_with_areas()
    add_round(manager, yesterday, 9, children_taken)
    for hour in [10, 11] { add_round(manager, yesterday, hour, children_out_of_use) }
    add_round(manager, yesterday, 12, children_out_of_use[..4])
    words = "A family of four had no table in 1 of 1 round. Clearing belongings wouldn't have changed that. 2 rounds with no seats are left out."
    expect summaries(manager, "Children") == [words, words]
  })
}

test "a day opens on the later of two equal hours, and no figure or row has its hour with no seats" {
  play(() => {
    manager = library_with_areas()
    for hour in [9, 10] {
      add_round(manager, yesterday, hour, [(1, 0), (3, 0), (1, 0), (0, 0), (1, 0)])
    }

    add_round(manager, yesterday, 11, all_empty)
    add_round(manager, yesterday, 12, List.filled(5, out_of_use))
    words = "A family of four had no table in 2 of 3 rounds. Clearing belongings wouldn't have changed that. 1 round with no seats is left out."
    tab = manager.open_tab("/?date={yesterday}")
    expect tab.texts(css(".finding > *"))
      == ["At 10 AM, 14 of 20 seats were empty, with nowhere for a family of four to sit.", words]
    tab.click("Patterns")
    expect tab.texts(css(".finding h2")) == [words]
    expect download(tab) == [
      "2027-02-28,9,20,6,0,yes,14,5,4,0,14,5,4,0,Whole library,0",
      "2027-02-28,10,20,6,0,yes,14,5,4,0,14,5,4,0,Whole library,0",
      "2027-02-28,11,20,0,0,yes,20,10,5,4,20,10,5,4,Whole library,0",
    ]
  })
}

// What a round found in Children.
type InChildren = a_table | no_table | out_of_use | no_tables_there | unfinished
type Rounds = List<InChildren> where it.size <= 6

test "both screens account for every finished round, as counted or as left out" (day: Rounds) {
  set_time_limit(5m)
  play(() => {
    manager = library_with_areas()
    add_round(manager, yesterday, 23, [])  // This has Children offered, whatever is drawn.
    for hour, found in day {
      match found {
        :a_table =>
          add_round(manager, yesterday, hour, [out_of_use, (2, 0), (4, 0), (2, 0), (4, 0)])
        :no_table => add_round(manager, yesterday, hour, children_taken)
        :out_of_use => add_round(manager, yesterday, hour, children_out_of_use)
        :unfinished => add_round(manager, yesterday, hour, children_out_of_use[..4])
        :no_tables_there => {
          for name in ["Oak", "Elm"] { move_to_area(manager, name, "Silent") }
          add_round(manager, yesterday, hour, all_empty)
          for name in ["Oak", "Elm"] { move_to_area(manager, name, "Children") }
        }
      }
    }

    had_seats = day.count(it => it is :a_table | :no_table)
    had_no_table = day.count(it => it is :no_table)
    left_out = day.count(it => it is not :unfinished) - had_seats
    opening: Text = if had_no_table > 0 {
      "had no table in {had_no_table} of {had_seats.with_noun("round", "rounds")}. Clearing belongings wouldn't have changed that."
    } else if left_out > 0 {
      "had a table in every round that had seats."
    } else {
      "had a table in every round."
    }

    ending: Text = match left_out {
      0 => ""
      1 => " 1 round with no seats is left out."
      else => " {left_out} rounds with no seats are left out."
    }

    words = "A family of four {opening}{ending}"
    expect summaries(manager, "Children") == List.filled(if had_seats > 0 { 2 } else { 0 }, words)
  })
}

test "no figure on either chart covers another, however long the day or wide the screen" {
  set_time_limit(5m)
  play(() => {
    manager = small_library()
    manager.send(Server.tables.add("Long", 20, 100))  // These give figures of up to four digits.
    for hour in [0, each(11, 23)] {
      round = manager.send(Server.rounds.add_earlier(on_date("2027-02-27"), hour))
      for line in manager.send(Server.counting.sheet_for(round)).lines {
        manager.send(saving(round, line, 0))
      }
    }

    tab = manager.open_tab("/?date=2027-02-27")
    tab.click("Parties won't share a table")  // The parties' bars are then level with each other.
    for is_patterns in [false, true] {
      if is_patterns { tab.click("Patterns") }
      for width in [360, 768, 960, 1280, 1920] {
        tab.resize(width, 800)
        expect not has_overlapping_figures(tab) and not tab.overflows_horizontally(css("html"))
      }
    }
  })
}
