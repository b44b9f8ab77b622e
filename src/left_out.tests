// What By day and Patterns say of rounds that had no seats. Children has Oak (4 seats) and Elm (6),
// Silent has Ash (4) and Yew (2), and Fir (4) has no area.
import test_tabs { css }
import server/scenarios { TestClient }
import ./area_charts { choose }
import ./counting { count, put_out_of_use }
import ./main { play }
import ./rounds { on_date }
import ./helpers/library { library_with_areas, move_to_area }

with scenarios, test_tabs

// This stands in for a table's people.
const shut = -1

// Adds a round to yesterday, with these people at Oak, Elm, Ash, Yew and Fir.
fn add_round(manager: TestClient, hour: Int, people: [Int]) {
  round = manager.send(Server.rounds.add_earlier(on_date("2027-02-28"), hour))
  for at, number in people {
    name = ["Oak", "Elm", "Ash", "Yew", "Fir"][at]
    if number == shut {
      put_out_of_use(manager, round, name)
    } else {
      count(manager, round, name, number)
    }
  }
}

// What By day says of yesterday's rounds together, and then what Patterns says.
fn summaries(manager: TestClient, area: Str) -> List<Text> {
  tab = manager.open_tab("/?date=2027-02-28")
  choose(tab, area)
  by_day = tab.texts(css(".finding p"))
  tab.click("Patterns")
  by_day + tab.texts(css(".finding h2"))
}

test "a shut room isn't among the rounds in which a family had a table" {
  play(() => {
    manager = library_with_areas()
    add_round(manager, 9, [0, 0, 0, 0, 0])
    add_round(manager, 10, [shut, shut, 0, 0, 0])
    (area, words) = each(
      (
        "Children",
        "A family of four had a table in every round that had seats. 1 round with no seats is left out.",
      ),
      ("Whole library", "A family of four had a table in every round."),
    )
    expect summaries(manager, area) == [words, words]
  })
}

test "the rounds that are left out are counted, but not one that's unfinished" {
  play(() => {
    manager = library_with_areas()
    add_round(manager, 9, [1, 3, 0, 0, 0])
    for hour in [10, 11] { add_round(manager, hour, [shut, shut, 0, 0, 0]) }
    add_round(manager, 12, [shut, shut, 0, 0])
    words = "A family of four had no table in 1 of 1 round. Clearing belongings wouldn't have changed that. 2 rounds with no seats are left out."
    expect summaries(manager, "Children") == [words, words]
  })
}

// What a round found in Children.
type Found = a_table | no_table | out_of_use | no_tables_there | unfinished
type Rounds = List<Found> where it.size <= 6

test "both screens account for every finished round, as counted or as left out" (day: Rounds) {
  set_time_limit(5m)
  play(() => {
    manager = library_with_areas()
    add_round(manager, 23, [])  // This has Children offered, whatever is drawn.
    for hour, found in day {
      match found {
        :a_table => add_round(manager, hour, [shut, 2, 4, 2, 4])
        :no_table => add_round(manager, hour, [1, 3, 0, 0, 0])
        :out_of_use => add_round(manager, hour, [shut, shut, 0, 0, 0])
        :unfinished => add_round(manager, hour, [shut, shut, 0, 0])
        :no_tables_there => {
          for name in ["Oak", "Elm"] { move_to_area(manager, name, "Silent") }
          add_round(manager, hour, [0, 0, 0, 0, 0])
          for name in ["Oak", "Elm"] { move_to_area(manager, name, "Children") }
        }
      }
    }

    had_seats = day.count(it => it is :a_table | :no_table)
    had_no_table = day.count(it => it is :no_table)
    left_out = day.count(it => it is not :unfinished) - had_seats
    opening: Text = if had_no_table > 0 {
      "had no table in {had_no_table} of {had_seats.with_noun("round", "rounds")}. Clearing belongings wouldn't have changed that."
    } else if left_out > 0 {
      "had a table in every round that had seats."
    } else {
      "had a table in every round."
    }

    ending: Text = match left_out {
      0 => ""
      1 => " 1 round with no seats is left out."
      else => " {left_out} rounds with no seats are left out."
    }

    words = "A family of four {opening}{ending}"
    expect summaries(manager, "Children") == List.filled(if had_seats > 0 { 2 } else { 0 }, words)
  })
}
