// What By day and Patterns say of rounds that had no seats. Children has Oak (4 seats) and Elm (6),
// Silent has Ash (4) and Yew (2), and Fir (4) has no area.
import test_tabs { css }
import server/scenarios { TestClient }
import ./main { play }
import ./helpers/charts { choose }
import ./helpers/counts { Found, add_round, out_of_use }
import ./helpers/library { library_with_areas, move_to_area }

with scenarios, test_tabs

const yesterday = "2027-02-28"

// Each is the people and belongings at Oak, Elm, Ash, Yew and Fir.
const all_empty: List<Found> = [(0, 0), (0, 0), (0, 0), (0, 0), (0, 0)]
const children_taken: List<Found> = [(1, 0), (3, 0), (0, 0), (0, 0), (0, 0)]
const children_out_of_use: List<Found> = [out_of_use, out_of_use, (0, 0), (0, 0), (0, 0)]

// What By day says of yesterday's rounds together, and then what Patterns says.
fn summaries(manager: TestClient, area: Str) -> List<Text> {
  tab = manager.open_tab("/?date={yesterday}")
  choose(tab, area)
  by_day = tab.texts(css(".finding p"))
  tab.click("Patterns")
  by_day + tab.texts(css(".finding h2"))
}

test "a shut room isn't among the rounds in which a family had a table" {
  play(() => {
    manager = library_with_areas()
    add_round(manager, yesterday, 9, all_empty)
    add_round(manager, yesterday, 10, children_out_of_use)
    (area, words) = each(
      (
        "Children",
        "A family of four had a table in every round that had seats. 1 round with no seats is left out.",
      ),
      ("Whole library", "A family of four had a table in every round."),
    )
    expect summaries(manager, area) == [words, words]
  })
}

test "the rounds that are left out are counted, but not one that's unfinished" {
  play(() => {
    manager = library_with_areas()
    add_round(manager, yesterday, 9, children_taken)
    for hour in [10, 11] { add_round(manager, yesterday, hour, children_out_of_use) }
    add_round(manager, yesterday, 12, children_out_of_use[..4])
    words = "A family of four had no table in 1 of 1 round. Clearing belongings wouldn't have changed that. 2 rounds with no seats are left out."
    expect summaries(manager, "Children") == [words, words]
  })
}

// What a round found in Children.
type InChildren = a_table | no_table | out_of_use | no_tables_there | unfinished
type Rounds = List<InChildren> where it.size <= 6

test "both screens account for every finished round, as counted or as left out" (day: Rounds) {
  set_time_limit(5m)
  play(() => {
    manager = library_with_areas()
    add_round(manager, yesterday, 23, [])  // This has Children offered, whatever is drawn.
    for hour, found in day {
      match found {
        :a_table =>
          add_round(manager, yesterday, hour, [out_of_use, (2, 0), (4, 0), (2, 0), (4, 0)])
        :no_table => add_round(manager, yesterday, hour, children_taken)
        :out_of_use => add_round(manager, yesterday, hour, children_out_of_use)
        :unfinished => add_round(manager, yesterday, hour, children_out_of_use[..4])
        :no_tables_there => {
          for name in ["Oak", "Elm"] { move_to_area(manager, name, "Silent") }
          add_round(manager, yesterday, hour, all_empty)
          for name in ["Oak", "Elm"] { move_to_area(manager, name, "Children") }
        }
      }
    }

    had_seats = day.count(it => it is :a_table | :no_table)
    had_no_table = day.count(it => it is :no_table)
    left_out = day.count(it => it is not :unfinished) - had_seats
    opening: Text = if had_no_table > 0 {
      "had no table in {had_no_table} of {had_seats.with_noun("round", "rounds")}. Clearing belongings wouldn't have changed that."
    } else if left_out > 0 {
      "had a table in every round that had seats."
    } else {
      "had a table in every round."
    }

    ending: Text = match left_out {
      0 => ""
      1 => " 1 round with no seats is left out."
      else => " {left_out} rounds with no seats are left out."
    }

    words = "A family of four {opening}{ending}"
    expect summaries(manager, "Children") == List.filled(if had_seats > 0 { 2 } else { 0 }, words)
  })
}
