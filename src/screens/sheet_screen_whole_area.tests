// The button that puts a whole area out of use. Children has Oak (4 seats) and Elm (6), Silent has
// Ash (4) and Yew (2), and Fir (4) has no area.
import sim { always }
import test_tabs { BrowserTab, css, in_row }
import server/scenarios { TestClient, becomes_true, wait }
import ../counting
import ../main { play }
import ../rounds
import ../tables
import ../helpers/charts { choose, download, open_hour }
import ../helpers/counts {
  count, counts_in, on_date, put_out_of_use, saving, saving_area, staffed_round,
}
import ../helpers/library { library_of, move_to_area, renaming }
import ../helpers/phone { fits_phone }
import ../helpers/sheet { finish, pick, saved_counts, waiting }

with scenarios, test_tabs

const button = "Whole area out of use"

fn ask(tab: BrowserTab, area: Str) {
  tab.type("Area", area)
  tab.click(button)
}

fn say_yes(tab: BrowserTab) { tab.click(css("dialog button", text: "Save as out of use")) }

fn ask_and_say_yes(tab: BrowserTab, area: Str) {
  ask(tab, area)
  say_yes(tab)
}

// Waits for the next hour, and returns its round and a tab that has it open.
fn open_next_round(client: TestClient) -> (Text, BrowserTab) {
  wait(1h)
  round = client.send(Server.rounds.start())
  (copy round, client.open_tab("/rounds/{round}"))
}

test "Ann narrows her screen, cancels, and then puts Children out of use" {
  play(() => {
    (_, ann, _, _) = staffed_round()
    (round, tab) = open_next_round(ann)
    expect not tab.is_visible(button)
    ask(tab, "Children")
    expect tab.texts(css("dialog :is(h2, p)")) == ["Save every table in Children as out of use?"]
    tab.click("Cancel")
    expect tab.is_visible("0 of 5 tables counted")
    ask_and_say_yes(tab, "Children")
    expect counts_in(ann, round) == ["Oak out Ann", "Elm out Ann"]
    expect tab.is_visible("2 of 5 tables counted") and not tab.is_visible(button)

    for (name, people) in [("Ash", 0), ("Yew", 1), ("Fir", 3)] { count(ann, round, name, people) }
    tab.click("By day")
    expect open_hour(tab) == "6, 2, 1, 1, 10 AM" and tab.has_text(css(".finding h2"), "6 of 10")
    tab.click("Patterns")
    expect download(tab) == ["2027-03-01,10,10,4,0,yes,6,2,1,1,6,2,1,1,Whole library,10"]
    tab.click("By day")
    choose(tab, "Children")
    expect open_hour(tab) == "10 AM, No seats"
    expect tab.is_visible("At 10 AM, every table was out of use.")
  })
}

test "Ann's picks in the area are dropped, and those in the others wait" {
  play(() => {
    (_, ann, _, _) = staffed_round()
    ask_and_say_yes(open_next_round(ann).1, "Children")
    (round, tab) = open_next_round(ann)
    expect counts_in(ann, round).is_empty()
    pick(tab, "Ash", 2, 0)
    finish(tab, in_row("Ash", "Save"))
    for (name, people) in [("Yew", 1), ("Fir", 3)] { pick(tab, name, people, 0) }
    ask_and_say_yes(tab, "Silent")
    tab.type("Area", "Whole library")
    expect saved_counts(tab) == ["Out of use", "Out of use"] and waiting(tab) == ["Fir"]

    tab.click(in_row("Fir", "Save"))
    count(ann, round, "Oak", 1)
    count(ann, round, "Elm", 2, 2)
    tab.click("By day")  // She'd be stopped here if Yew still had its pick.
    expect open_hour(tab) == "6, 2, 1, 0, 11 AM, No table"
    expect tab.has_text(css(".finding h2"), "6 of 14 seats")
    tab.click("Clear unattended belongings")
    expect open_hour(tab) == "8, 3, 2, 1, 11 AM"
  })
}

test "Bo's table keeps his name and time, and the button is back once a table is changed" {
  play(() => {
    (_, ann, bo, round) = staffed_round()
    put_out_of_use(bo, round, "Oak")
    wait(5m)
    tab = ann.open_tab("/rounds/{round}")
    for people in [2, 3] {
      tab.click(in_row("Oak", "Change"))  // This is dropped too, though Oak isn't saved again.
      pick(tab, "Oak", 1, 0)
      ask_and_say_yes(tab, "Children")
      expect tab.texts(css(".saved small")) == ["Bo, 5 minutes ago", "Ann, now"]
      expect not tab.is_visible(button)
      tab.click(in_row("Elm", "Change"))
      pick(tab, "Elm", people, 0)
      expect not tab.is_visible(button)
      finish(tab, in_row("Elm", "Save"))
      expect tab.is_visible(button)
    }
  })
}

test "No area is the tables that had none when the round began" {
  play(() => {
    (manager, ann, _, _) = staffed_round()
    (at_ten, tab) = open_next_round(ann)
    move_to_area(manager, "Fir", "Café")
    ask_and_say_yes(tab, "No area")
    expect counts_in(ann, at_ten) == ["Fir out Ann"]

    for area in ["Children", "Silent"] { ask_and_say_yes(tab, area) }
    _ = open_next_round(ann)
    tab.visit("/")
    choose(tab, "Café")
    tab.click("10 AM")
    expect tab.is_visible("At 10 AM, there were no tables in the chosen areas.")
  })
}

test "in a closed or paper round, only a manager has the button" {
  play(() => {
    (manager, ann, _, closed) = staffed_round()
    wait(1h)
    for round in [closed, manager.send(Server.rounds.add_earlier(on_date("2027-02-28"), 9))] {
      tab = ann.open_tab("/rounds/{round}")
      tab.type("Area", "Silent")
      expect not tab.is_visible(button)
      ask_and_say_yes(manager.open_tab("/rounds/{round}"), "Silent")
      expect counts_in(ann, round) == ["Ash out Manager", "Yew out Manager"]
    }
  })
}

test "the question has the area's name today, and the numbers that would go, even hidden ones" {
  play(() => {
    (manager, ann, bo, _) = staffed_round()
    manager.send(Server.tables.add("Pine", 2, 2, "Children"))
    (round, tab) = open_next_round(ann)
    tab.type("Area", "Children")
    tab.click("Hide counted tables")
    for name in ["Oak", "Elm", "Ash"] { count(bo, round, name, 2, 1) }
    put_out_of_use(bo, round, "Pine 1")
    _ = manager.send(renaming(manager, "Children", "Kids"))
    wait(2s)
    expect tab.texts(css(".sheet h2")) == ["Pine 2"]
    tab.click(button)
    expect tab.texts(css("dialog :is(h2, p)")) == [
      "Save every table in Kids as out of use?",
      "This replaces 2 counts. Oak: 2 people, 1 with belongings, 1 empty (Bo) Elm: 2 people, 1 with belongings, 3 empty (Bo)",
    ]
  })
}

test "numbers that come while Ann is being asked stop the save, and all her picks stay" {
  play(() => {
    (_, ann, bo, round) = staffed_round()
    tab = ann.open_tab("/rounds/{round}")
    for name in ["Oak", "Fir"] { pick(tab, name, 1, 0) }
    ask(tab, "Children")
    count(bo, round, "Elm", 5)
    wait(each(0s, 5s))  // Her screen may or may not have the count, behind the question.
    say_yes(tab)
    expect tab.screen().contains("Nothing was saved, because someone has just counted Elm.")
    tab.type("Area", "Whole library")
    expect counts_in(ann, round) == ["Elm 5 Bo"] and waiting(tab) == ["Oak", "Fir"]

    ask(tab, "Children")
    expect tab.has_text(css("dialog"), "Elm: 5 people, 1 empty (Bo)")
    say_yes(tab)
    expect counts_in(ann, round) == ["Oak out Ann", "Elm out Ann"]
  })
}

test "Ann's picks stay if she cancels or has no network, and she's told of the network" {
  play(() => {
    (_, ann, _, round) = staffed_round()
    tab = ann.open_tab("/rounds/{round}")
    for name in ["Oak", "Fir"] { pick(tab, name, 1, 0) }
    ask(tab, "Children")
    tab.click("Cancel")
    tab.set_network(:offline)
    ask_and_say_yes(tab, "Children")
    wait(35s)
    expect tab.screen().contains("The server can't be reached.")
    tab.set_network(:ok)
    wait(1m)
    tab.type("Area", "Whole library")
    expect counts_in(ann, round).is_empty() and waiting(tab) == ["Oak", "Fir"]
  })
}

test "Ann is told if the round closes before she answers, or before her answer arrives" {
  play(() => {
    (_, ann, _, round) = staffed_round()
    wait(59m + 50s)
    tab = ann.open_tab("/rounds/{round}")
    pick(tab, "Oak", 1, 0)
    ask(tab, "Children")
    if each(true, false) {
      expect becomes_true(2m, () => tab.screen().contains("changed before you could answer"))
    } else {
      tab.set_network(:offline)
      say_yes(tab)
      wait(15s)
      tab.set_network(:ok)
      expect becomes_true(15s, () => tab.screen().contains("This round has closed. Only a manager"))
    }

    expect counts_in(ann, round).is_empty() and tab.is_visible("Not saved: 1 person, 3 empty")
  })
}

test "if Bo puts the area out of use while Ann is being asked, the question goes and her pick stays" {
  play(() => {
    (_, ann, bo, round) = staffed_round()
    tab = ann.open_tab("/rounds/{round}")
    pick(tab, "Oak", 1, 0)
    ask(tab, "Children")
    bo.send(saving_area(bo, round, "Children"))
    expect becomes_true(5s, () => tab.screen().contains("changed before you could answer"))
    expect tab.texts(css(".clash p")) == ["Theirs: Out of use", "Yours: 1 person, 3 empty"]
  })
}

test "on a bad network, the area that was asked about is saved, and Ann doesn't clash with herself" {
  play(() => {
    (_, ann, _, round) = staffed_round()
    tab = ann.open_tab("/rounds/{round}")
    for name in ["Oak", "Ash"] { pick(tab, name, 1, 0) }
    tab.set_network(each(:late_request(3s), :lost_request(1), :lost_reply(1), :repeat(5s)))
    always(
      () => tab.count(css(".clash")) == 0,
      () => {
        ask_and_say_yes(tab, "Children")
        tab.type("Area", each("Children", "Silent", "Whole library"))
        wait(45s)
      },
    )
    tab.type("Area", "Whole library")
    expect counts_in(ann, round) == ["Oak out Ann", "Elm out Ann"] and waiting(tab) == ["Ash"]
  })
}

test "one press finishes a round of 200 tables, and the button and its question fit a phone" {
  set_time_limit(5m)
  play(() => {
    (manager, name) = (library_of([]), "W".repeat(40))
    manager.send(Server.tables.add("W".repeat(36), 20, 200, name))
    round = manager.send(Server.rounds.start())
    counted = each(0, 199)
    for line in manager.send(Server.counting.sheet_for(round)).lines[..counted] {
      manager.send(saving(round, line, 11, 6))
    }

    tab = manager.open_tab("/rounds/{round}")
    tab.resize(360, 740)
    tab.type("Area", name)
    expect fits_phone(tab, "main > div > button")
    tab.click(button)
    expect tab.is_visible("Save every table in {name} as out of use?")
    expect fits_phone(tab, "dialog, dialog :is(h2, p, button)")
    expect not tab.overflows_horizontally(css("dialog"))
    for box in tab.bounding_boxes(css("dialog :is(h2, button)")) {
      expect box.y >= 0.0 and box.y + box.height <= 740.0
    }

    say_yes(tab)
    expect tab.is_visible("200 of 200 tables counted") and not tab.is_visible(button)
    expect tab.count(css(".sheet .out-of-use")) == 200
  })
}

test "a refusal that has the longest table's name can be read on a phone" {
  set_time_limit(2m)
  play(() => {
    ((manager, ann, bo, _), name) = (staffed_round(), "W".repeat(40))
    manager.send(Server.tables.add(name, 4, 1, "Children"))
    (round, tab) = open_next_round(ann)
    tab.resize(360, 740)
    ask(tab, "Children")
    count(bo, round, name, 2)
    say_yes(tab)
    expect tab.has_text(css("[role=alert]"), "just counted {name}.")
    expect fits_phone(tab, "[role=alert], [role=alert] button")
  })
}
