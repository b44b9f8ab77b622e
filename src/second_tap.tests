// A second tap on the same spot of a phone, once the first has moved the tables about.
import test_tabs { BrowserTab, css, in_row }
import server/scenarios { TestClient, wait }
import ./account { signed_in }
import ./areas { library_with_areas }
import ./counting { count }
import ./main { play }
import ./people { invited }
import ./rounds
import ./sheet_screen { saved_counts }
import ./tables
import ./time_zone { set_zone }
import ./whole_area { counts_in }

with scenarios, test_tabs

fn library_of(listed: [(Str, Int)]) -> TestClient {
  manager = signed_in("manager")
  set_zone(manager, "UTC")
  for (name, seats) in listed { manager.send(Server.tables.add(name, seats, 1)) }
  manager
}

fn anns_phone(round: Str) -> BrowserTab {
  tab = invited("Ann", :staff).0.open_tab("/rounds/{round}")
  tab.resize(360, 740)
  tab
}

// Scrolls to a button, and returns where its middle is on the screen.
fn spot_of(tab: BrowserTab, button: Str) -> (F64, F64) {
  tab.hover(button)
  box = tab.bounding_box(button)
  (box.x + box.width / 2.0, box.y + box.height / 2.0)
}

// Taps whatever is there now.
fn tap_at(tab: BrowserTab, spot: (F64, F64)) {
  page = tab.bounding_box(css("html"))
  tab.finger_down(css("html"), spot.0 - page.x, spot.1 - page.y)
  tab.finger_up()
}

// The answer takes 0.6 s, and the second tap comes 0.8 s after the first.
fn tap_save_twice(tab: BrowserTab, name: Str) {
  spot = spot_of(tab, in_row(name, "Save"))
  tab.set_network(:late_reply(600ms))
  tap_at(tab, spot)
  wait(800ms)
  tap_at(tab, spot)
  wait(2s)
}

// The tables on show that have picks which aren't saved.
fn waiting(tab: BrowserTab) -> List<Text> { tab.texts(css("li:has(button.primary, .clash) h2")) }

test "with counted tables hidden, a second tap on Save leaves the next table alone" {
  set_time_limit(2m)
  play(() => {
    manager = library_with_areas()
    round = manager.send(Server.rounds.start())
    ann = anns_phone(round)
    ann.tap("Hide counted tables")
    ann.tap(in_row("Oak", "People: 2"))
    tap_save_twice(ann, "Oak")
    expect ann.is_visible("1 of 5 tables counted") and waiting(ann).is_empty()
    expect counts_in(manager, round) == ["Oak 2 Ann"]

    ann.tap(in_row("Elm", "Save as empty"))
    ann.tap("Hide counted tables")
    expect saved_counts(ann) == ["2 people, 2 empty", "All empty"]
  })
}

test "a second tap on a long table's Save leaves the next table alone" {
  set_time_limit(2m)
  play(() => {
    manager = library_of([("Long", 16), ("Oak", 4), ("Elm", 4), ("Ash", 4)])
    round = manager.send(Server.rounds.start())
    ann = anns_phone(round)
    ann.tap(in_row("Long", "People: 15"))
    tap_save_twice(ann, "Long")
    expect counts_in(manager, round) == ["Long 15 Ann"] and waiting(ann).is_empty()

    for name in ["Oak", "Elm", "Ash"] { count(manager, round, name, 2) }
    ann.click("By day")
    expect ann.is_visible(
      "At 9 AM, 7 of 28 seats were empty, with nowhere for a family of four to sit."
    )
  })
}
