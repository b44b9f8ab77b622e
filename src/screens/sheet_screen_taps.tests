// A second tap on the same spot of a phone, once the first has moved the tables about.
import test_tabs { BoundingBox, BrowserTab, css, in_row }
import server/scenarios { TestClient, becomes_true, wait }
import ../main { play }
import ../rounds
import ../helpers/accounts { invited }
import ../helpers/counts { count, counts_in, walk_round }
import ../helpers/library { library_of, library_with_areas }
import ../helpers/sheet { saved_counts, waiting }

with scenarios, test_tabs

fn anns_phone(round: Str) -> BrowserTab {
  tab = invited("Ann", :staff).0.open_tab("/rounds/{round}")
  tab.resize(360, 740)
  tab
}

// Scrolls to a button, and returns where its middle is on the screen.
fn spot_of(tab: BrowserTab, button: Str) -> (F64, F64) {
  tab.hover(button)
  middle_of(tab.bounding_box(button))
}

fn middle_of(box: BoundingBox) -> (F64, F64) { (box.x + box.width / 2.0, box.y + box.height / 2.0) }

// Taps whatever is there now.
fn tap_at(tab: BrowserTab, spot: (F64, F64)) {
  page = tab.bounding_box(css("html"))
  tab.finger_down(css("html"), spot.0 - page.x, spot.1 - page.y)
  tab.finger_up()
}

// The answer takes 0.6 s, and the second tap comes 0.8 s after the first.
fn tap_save_twice(tab: BrowserTab, name: Str) {
  spot = spot_of(tab, in_row(name, "Save"))
  tab.set_network(:late_reply(600ms))
  tap_at(tab, spot)
  wait(800ms)
  tap_at(tab, spot)
  wait(2s)
}

test "with counted tables hidden, a second tap on Save leaves the next table alone" {
  set_time_limit(2m)
  play(() => {
    manager = library_with_areas()
    round = manager.send(Server.rounds.start())
    ann = anns_phone(round)
    ann.tap("Hide counted tables")
    ann.tap(in_row("Oak", "People: 2"))
    tap_save_twice(ann, "Oak")
    expect ann.is_visible("1 of 5 tables counted") and waiting(ann).is_empty()
    expect counts_in(manager, round) == ["Oak 2 Ann"]

    ann.tap(in_row("Elm", "Save as empty"))
    ann.tap("Hide counted tables")
    expect saved_counts(ann) == ["2 people, 2 empty", "All empty"]
  })
}

test "a second tap on a long table's Save leaves the next table alone" {
  set_time_limit(2m)
  play(() => {
    manager = library_of([("Long", 16), ("Oak", 4), ("Elm", 4), ("Ash", 4)])
    round = manager.send(Server.rounds.start())
    ann = anns_phone(round)
    ann.tap(in_row("Long", "People: 15"))
    tap_save_twice(ann, "Long")
    expect counts_in(manager, round) == ["Long 15 Ann"] and waiting(ann).is_empty()

    for name in ["Oak", "Elm", "Ash"] { count(manager, round, name, 2) }
    ann.click("By day")
    expect ann.is_visible(
      "At 9 AM, 7 of 28 seats were empty, with nowhere for a family of four to sit."
    )
  })
}

type Press = save | save_as_empty | overtaken_save | offline_save | replace | keep_theirs | cancel

// Has Ann make this press at the Oak, and returns just as its result shows.
fn make_press(ann: BrowserTab, bo: TestClient, round: Str, press: Press, hides: Bool = false) {
  if press is :cancel {
    count(bo, round, "Oak", 1)
    wait(2s)
    ann.tap(in_row("Oak", "Change"))
    wait(1s)
  }

  if press is not :save_as_empty { ann.tap(in_row("Oak", "People: 2")) }
  if press is :replace | :keep_theirs {
    count(bo, round, "Oak", 1)
    wait(3s)
  }

  if hides { ann.tap("Hide counted tables") }
  match press {
    :keep_theirs => return ann.tap("Keep theirs")
    :cancel => return ann.tap("Cancel")
    :offline_save => ann.set_network(:offline)
    else => ann.set_network(:late_request(600ms))
  }

  ann.tap(css("li[aria-label=Oak] .buttons button:last-child"))
  if press is :overtaken_save { count(bo, round, "Oak", 1) }
  while ann.count(css(".sheet [aria-busy=true]")) > 0 { wait(20ms) }
}

test "after any press that ends a count, no tap on a table does anything for a second" {
  set_time_limit(5m)
  press = each(Press.all)
  play(() => {
    bo = library_of([("Yew", 1), ("Oak", 2), ("Elm", 1), ("Ash", 1)])
    round = bo.send(Server.rounds.start())
    count(bo, round, "Ash", 1)
    ann = anns_phone(round)
    ann.resize(360, 2000)  // Every button is in reach, wherever a real phone would have put it.
    ann.tap(in_row("Yew", "People: 1"))
    make_press(ann, bo, round, press, hides: each(false, true))
    (shown, saved) = (ann.texts(css(".sheet, .sheet [aria-pressed=true]")), counts_in(bo, round))
    wait(950ms)
    expect ann.is_visible(css(".sheet.unready"))
    for box in ann.bounding_boxes(css(".sheet button")) {
      tap_at(ann, middle_of(box))
      expect ann.texts(css(".sheet, .sheet [aria-pressed=true]")) == shown
    }

    expect counts_in(bo, round) == saved
    wait(100ms)
    expect not ann.is_visible(css(".sheet.unready"))
    tap_at(ann, spot_of(ann, in_row("Elm", "People: 1")))
    expect waiting(ann).has("Elm")
  })
}

test "in that second a mouse does nothing either, nor a finger that's lifted after it" {
  set_time_limit(2m)
  play(() => {
    bo = library_of([("Oak", 2), ("Elm", 2)])
    round = bo.send(Server.rounds.start())
    ann = anns_phone(round)
    make_press(ann, bo, round, :save)
    wait(900ms)
    (x, y) = middle_of(ann.bounding_box(in_row("Elm", "People: 1")))
    (is_mouse, held_for) = (each(false, true), each(0ms, 200ms))
    if is_mouse {
      ann.point_at(css("html"), x, y)
      ann.pointer_down()
    } else {
      ann.finger_down(css("html"), x, y)
    }

    wait(held_for)
    if is_mouse { ann.pointer_up() } else { ann.finger_up() }
    expect waiting(ann).is_empty()
  })
}

test "keys work in that second, and someone else's save holds up no tap" {
  set_time_limit(2m)
  play(() => {
    bo = library_of([("Oak", 2), ("Elm", 2), ("Ash", 2), ("Yew", 2)])
    round = bo.send(Server.rounds.start())
    ann = anns_phone(round)
    ann.resize(360, 2000)
    make_press(ann, bo, round, :save)
    ann.press_in(in_row("Elm", "People: 1"), "space")
    ann.press_in(in_row("Elm", "Save"), "enter")
    expect counts_in(bo, round) == ["Oak 2 Ann", "Elm 1 Ann"]

    wait(1s)
    count(bo, round, "Yew", 2)
    expect becomes_true(1s, () => ann.is_visible("3 of 4 tables counted"))
    tap_at(ann, middle_of(ann.bounding_box(in_row("Ash", "People: 1"))))
    expect waiting(ann) == ["Ash"]
  })
}

test "Change starts no pause, and Cancel starts one but drops no other table's pick" {
  play(() => {
    manager = library_with_areas()
    round = walk_round(manager, [(3, 0)])
    tab = manager.open_tab("/rounds/{round}")
    tab.click(in_row("Oak", "Change"))
    expect not tab.is_visible(css(".sheet.unready"))
    tab.click(in_row("Elm", "People: 2"))
    tab.click(in_row("Oak", "Cancel"))
    expect waiting(tab) == ["Elm"] and saved_counts(tab) == ["3 people, 1 empty"]
    expect tab.is_visible(css("li[aria-label=Elm] [aria-label='People: 2'][aria-pressed=true]"))
    expect counts_in(manager, round) == ["Oak 3 Manager"] and tab.is_visible(css(".sheet.unready"))
  })
}
