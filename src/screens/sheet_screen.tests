// The screen where a round is filled in, used by two people at once. The other sheet_screen files
// have its taps, its button for a whole area and its model.
import sim { always }
import test_tabs { BrowserTab, css, in_row }
import server/scenarios { TestClient, becomes_true, wait }
import ../main { play }
import ../rounds
import ../helpers/accounts { invited }
import ../helpers/counts { count, counts_in, line_for, on_date, put_out_of_use, staffed_round }
import ../helpers/library { library_with_areas, move_to_area, renaming, small_library }
import ../helpers/sheet { finish, pick, saved_counts, shared_round, wait_for_closing }

with scenarios, test_tabs

test "two people fill in one round, and each sees the other's tables" {
  play(() => {
    (round, ann, bo) = shared_round()
    pick(ann, "Window", 1, 2)
    ann.click(in_row("Window", "Save"))
    count(bo, round, "Oak", 6)
    wait(2s)
    expect saved_counts(ann) == ["1 person, 2 with belongings, 1 empty", "6 people, none empty"]
    expect ann.texts(css(".saved small")) == ["Ann, now", "Bo, now"]
    expect ann.count(css(".sheet .holds-person")) == 7
      and ann.count(css(".sheet .holds-belongings")) == 2
    expect ann.is_visible("2 of 3 tables counted") and not ann.is_visible("See it on the chart")

    ann.click("Save as empty")
    expect ann.is_visible("3 of 3 tables counted") and ann.is_visible("See it on the chart")
  })
}

test "the buttons can't put more on a table than it has seats for" {
  play(() => {
    (_, ann, _) = shared_round()
    pick(ann, "Window", 1, 3)
    expect ann.is_disabled(in_row("Window", "Only belongings: 4"))
    ann.click(in_row("Window", "People: 3"))
    ann.click(in_row("Window", "Save"))
    expect saved_counts(ann) == ["3 people, 1 with belongings, none empty"]
  })
}

test "a count that comes while Ann is counting is shown, and she chooses which stands" {
  play(() => {
    (round, ann, bo) = shared_round()
    pick(ann, "Oak", 2, 0)
    count(bo, round, "Oak", 3, 1)
    expect becomes_true(2s, () => ann.is_visible("Bo has just counted this table."))
    expect ann.is_disabled("Replace with mine")
    wait(2s)
    expect ann.texts(css(".clash p"))
      == ["Theirs: 3 people, 1 with belongings, 2 empty", "Yours: 2 people, 4 empty"]

    (button, people) = each(("Keep theirs", 3), ("Replace with mine", 2))
    ann.click(button)
    expect line_for(bo, round, "Oak").count?.tally.people == people
    expect saved_counts(ann).size == 1
  })
}

test "a table is saved as out of use in place of numbers, for that round alone" {
  play(() => {
    (_, ann, bo) = shared_round()
    pick(ann, "Oak", 2, 1)
    ann.click(in_row("Oak", "Out of use"))
    expect ann.texts(css("li[aria-label=Oak] [aria-pressed=true]")) == ["Out of use"]
    finish(ann, "Save as out of use")
    expect saved_counts(ann) == ["Out of use"] and ann.texts(css(".saved small")) == ["Ann, now"]
    expect ann.is_visible("1 of 3 tables counted") and ann.count(css(".sheet .out-of-use")) == 1

    ann.click("Change")
    (press, saved) = each(("People: 1", "1 person, 5 empty"), ("Out of use", "All empty"))
    ann.click(in_row("Oak", press))
    ann.click(css("li[aria-label=Oak] button.primary"))
    expect saved_counts(ann) == [saved]

    put_out_of_use(bo, bo.send(Server.rounds.start()), "Oak")
    wait(1h)
    expect line_for(bo, bo.send(Server.rounds.start()), "Oak").count is none
  })
}

test "out of use doesn't replace a count that Ann hasn't seen" {
  play(() => {
    (round, ann, bo) = shared_round()
    ann.click(in_row("Oak", "Out of use"))
    ann.set_network(:late_request(1s))
    ann.click("Save as out of use")
    count(bo, round, "Oak", 5)
    wait(5s)
    expect ann.texts(css(".clash p")) == ["Theirs: 5 people, 1 empty", "Yours: Out of use"]
    expect line_for(bo, round, "Oak").count?.tally.people == 5
  })
}

test "counted tables can be hidden, but not one that Ann is in the middle of" {
  play(() => {
    (round, ann, bo) = shared_round()
    ann.click("Hide counted tables")
    pick(ann, "Oak", 2, 0)
    for name in ["Window", "Oak"] { count(bo, round, name, 3) }
    wait(2s)
    expect ann.texts(css(".sheet h2")) == ["Oak", "Nook"]
  })
}

test "Ann narrows her screen to an area, and keeps her picks and the whole round's progress" {
  play(() => {
    manager = library_with_areas()
    round = manager.send(Server.rounds.start())
    move_to_area(manager, "Oak", "Attic")  // This is too late for the round.
    ann = invited("Ann", :staff).0.open_tab("/rounds/{round}")
    expect ann.texts(css("option")) == ["Whole library", "Children", "Silent", "No area"]
    pick(ann, "Oak", 2, 1)
    ann.click("Hide counted tables")
    ann.type("Area", "Silent")
    _ = manager.send(renaming(manager, "Silent", "Quiet"))
    wait(2s)
    expect ann.texts(css(".heading small")) == ["4 seats · Quiet", "2 seats · Quiet"]
    for name in ["Ash", "Yew"] { finish(ann, in_row(name, "Save as empty")) }
    expect ann.is_visible("2 of 5 tables counted") and ann.texts(css(".sheet h2")) == ["Ash", "Yew"]

    ann.type("Area", "No area")
    expect ann.texts(css(".sheet h2")) == ["Fir"]
    ann.click("By day")  // She's asked about the Oak, and says no.
    ann.type("Area", "Whole library")
    expect ann.texts(css(".sheet h2")) == ["Oak", "Elm", "Fir"]
    ann.click(in_row("Oak", "Save"))
    expect line_for(manager, round, "Oak").count?.tally.belongings == 1
  })
}

test "areas that are called all and none narrow the screen like any others" {
  play(() => {
    manager = library_with_areas()
    for (name, area) in [("Oak", "all"), ("Ash", "none")] { move_to_area(manager, name, area) }
    tab = manager.open_tab("/rounds/{manager.send(Server.rounds.start())}")
    for (area, name) in [("all", "Oak"), ("none", "Ash"), ("No area", "Fir")] {
      tab.type("Area", area)
      expect tab.texts(css(".sheet h2")) == [name]
    }
  })
}

test "a round with no areas offers none, and a paper round has today's" {
  play(() => {
    manager = small_library()
    expect manager.open_tab("/rounds/{manager.send(Server.rounds.start())}").count(css("select"))
      == 0
    move_to_area(manager, "Oak", "Attic")
    paper = manager.send(Server.rounds.add_earlier(on_date("2027-02-01"), 9))
    expect manager.open_tab("/rounds/{paper}").texts(css(".heading small"))
      == ["4 seats", "6 seats · Attic", "2 seats"]
  })
}

test "a correction that crosses with another is stopped too" {
  play(() => {
    (round, ann, bo) = shared_round()
    count(bo, round, "Oak", 3)
    wait(2s)
    ann.click("Change")
    count(bo, round, "Oak", 4)
    expect becomes_true(2s, () => ann.is_visible("Theirs: 4 people, 2 empty"))
  })
}

test "a slow save that's overtaken doesn't overwrite the count that got there first" {
  play(() => {
    (round, ann, bo) = shared_round()
    pick(ann, "Oak", 2, 0)
    ann.set_network(:late_request(1s))
    ann.click(in_row("Oak", "Save"))
    count(bo, round, "Oak", 5)
    expect becomes_true(20s, () => ann.is_visible("Theirs: 5 people, 1 empty"))
    expect line_for(bo, round, "Oak").count?.tally.people == 5
  })
}

test "Replace is stopped once if the other count has changed again" {
  play(() => {
    (round, ann, bo) = shared_round()
    pick(ann, "Oak", 2, 0)
    for people in [3, 4] {
      count(bo, round, "Oak", people)
      wait(3s)
    }

    finish(ann, "Replace with mine")
    expect line_for(bo, round, "Oak").count?.tally.people == 4
    ann.click("Replace with mine")
    expect line_for(bo, round, "Oak").count?.tally.people == 2
  })
}

test "a correction is saved whatever the network does, and isn't taken for someone else's" {
  play(() => {
    (round, ann, bo) = shared_round()
    count(bo, round, "Oak", 3, 1)
    wait(2s)
    ann.click("Change")
    ann.click(in_row("Oak", "People: 4"))
    ann.set_network(each(:lost_request(1), :lost_reply(1), :repeat(5s)))
    always(
      () => ann.count(css(".clash")) == 0,
      () => {
        ann.click(in_row("Oak", "Save"))
        wait(45s)
      },
    )
    expect saved_counts(ann) == ["4 people, 1 with belongings, 1 empty"]
  })
}

test "a round that closes while it's on the screen says so, and offers no more buttons" {
  play(() => {
    (_, ann, _) = shared_round()
    pick(ann, "Oak", 2, 0)
    ann.hide()
    wait(1h)
    ann.show()
    expect becomes_true(5s, () => ann.has_text(css("main"), "This round closed unfinished"))
    expect ann.count(css(".sheet button")) == 0
  })
}

test "Ann still chooses if her Save as empty is overtaken, even with counted tables hidden" {
  play(() => {
    (round, ann, bo) = shared_round()
    ann.click("Hide counted tables")
    ann.set_network(:late_request(1s))
    ann.click(in_row("Oak", "Save as empty"))
    count(bo, round, "Oak", 5)
    wait(5s)
    expect ann.texts(css(".clash p")) == ["Theirs: 5 people, 1 empty", "Yours: All empty"]
  })
}

test "Ann is asked once before she leaves counts that aren't saved" {
  play(() => {
    (round, ann, _) = shared_round()
    for name in ["Window", "Oak"] { pick(ann, name, 2, 1) }
    ann.click("By day")
    expect ann.address() == "/rounds/{round}"
    ann.set_allowed(:dialogs, true)
    ann.click("By day")
    expect ann.address() == "/" and ann.browser_messages().size == 2
  })
}

test "a correction that the round's closing cuts off is shown as not saved" {
  play(() => {
    (round, ann, bo) = shared_round()
    count(bo, round, "Oak", 3)
    wait(2s)
    ann.click("Change")
    pick(ann, "Oak", 2, 1)
    ann.hide()
    wait(1h)
    ann.show()
    expect becomes_true(5s, () => ann.is_visible("Not saved: 2 people, 1 with belongings, 3 empty"))
    expect saved_counts(ann) == ["3 people, 3 empty"]
  })
}

test "Ann isn't led to think that she kept Bo's count while her Replace is on its way" {
  play(() => {
    (round, ann, bo) = shared_round()
    pick(ann, "Oak", 2, 0)
    count(bo, round, "Oak", 5)
    wait(3s)
    ann.set_network(:late_request(1.5s))
    ann.click("Replace with mine")
    wait(1s)
    ann.click("Keep theirs")
    expect saved_counts(ann).is_empty()
    wait(5s)
    expect saved_counts(ann) == ["2 people, 4 empty"]
  })
}

// The name and the lines of each table that's in sight.
fn in_sight(tab: BrowserTab) -> List<Text> { tab.texts(css(".sheet :is(h2, p)")) }

test "a correction and a pick in another area stay in sight when the round closes" {
  play(() => {
    (_, ann, bo, round) = staffed_round()
    count(bo, round, "Oak", 3)
    tab = ann.open_tab("/rounds/{round}")
    tab.click("Change")
    tab.click(in_row("Oak", "People: 1"))
    tab.click(in_row("Fir", "People: 2"))
    tab.type("Area", "Children")
    tab.click("Hide counted tables")
    wait_for_closing(tab)
    expect in_sight(tab) == [
      "Oak", "3 people, 1 empty", "Not saved: 1 person, 3 empty",
      "Elm", "Not counted",
      "Fir", "Not counted", "Not saved: 2 people, 2 empty",
    ]
    expect counts_in(ann, round) == ["Oak 3 Bo"]
  })
}

test "a clash that Ann hadn't settled stays in sight when the round closes" {
  play(() => {
    (_, ann, bo, round) = staffed_round()
    tab = ann.open_tab("/rounds/{round}")
    tab.click("Hide counted tables")
    tab.click(in_row("Elm", "People: 1"))
    count(bo, round, "Elm", 4)
    expect becomes_true(2s, () => tab.is_visible("Keep theirs"))
    wait_for_closing(tab)
    expect tab.texts(css("li[aria-label=Elm] p"))
      == ["4 people, 2 empty", "Not saved: 1 person, 5 empty"]
  })
}

// How far a table has got. Ann picks 1 person, and Bo counts 2.
type Stage = untouched | counted | picked | being_corrected | clashing | given_up

const areas: List<Text> = ["Whole library", "Children", "Silent", "No area"]

const tables: List<(Text, Text)> = [
  ("Oak", "Children"), ("Elm", "Children"), ("Ash", "Silent"), ("Yew", "Silent"),
  ("Fir", "No area"),
]

test "a table with cut-off picks is in sight in every view, and the others follow the view" (
  stages: [Stage; 5],
) {
  set_time_limit(5m)
  play(() => {
    (_, ann, bo, round) = staffed_round()
    tab = ann.open_tab("/rounds/{round}")
    for at, (name, _) in tables { reach(stages[at], tab, bo, round, name) }
    wait_for_closing(tab)
    for area in areas {
      tab.type("Area", area)
      has_switch = tab.is_visible("Hide counted tables")
      for hides in [false, true] {
        var names = List<Text>(), cut_off = List<Text>()
        for at, (name, its_area) in tables {
          is_cut_off = stages[at] is :picked | :being_corrected | :clashing
          is_hidden = hides and has_switch and stages[at] is not :untouched
          if is_cut_off or ((area == areas[0] or area == its_area) and not is_hidden) {
            names.push(name)
          }

          if is_cut_off { cut_off.push(name) }
        }

        expect tab.texts(css(".sheet h2")) == names
        expect names.filter(
          name => tab.has_text(css("li[aria-label={name}]"), "Not saved: 1 person")
        ) == cut_off
        if has_switch { tab.click("Hide counted tables") }
      }
    }
  })
}

fn reach(stage: Stage, tab: BrowserTab, bo: TestClient, round: Str, name: Str) {
  if stage is :counted | :being_corrected | :given_up {
    count(bo, round, name, 2)
    wait(2s)
  }

  if stage is :being_corrected | :given_up { tab.click(in_row(name, "Change")) }
  if stage is not :untouched | :counted { tab.click(in_row(name, "People: 1")) }
  if stage is :given_up { tab.click(in_row(name, "Cancel")) }
  if stage is :clashing { count(bo, round, name, 2) }
  wait(2s)
}

test "on a phone, Delete round comes after the tables" {
  set_time_limit(2m)
  play(() => {
    manager = small_library()
    tab = manager.open_tab("/rounds/{manager.send(Server.rounds.start())}")
    tab.resize(360, 740)
    cards = tab.bounding_box(css(".sheet"))
    expect tab.bounding_box("Delete round").y >= cards.y + cards.height
  })
}

test "staff can read a round from paper, but only a manager fills it in" {
  play(() => {
    (manager, (ann, _)) = (small_library(), invited("ann", :staff))
    round = manager.send(Server.rounds.add_earlier(on_date("2027-02-20"), 14))
    count(manager, round, "Oak", 5)
    expect count(ann, round, each("Oak", "Nook"), 0) fails e and e.kind is :forbidden
    tab = ann.open_tab("/rounds/{round}")
    expect tab.count(css(".sheet button")) == 0
    expect tab.texts(css("main .alert"))
      == ["This round is from paper. Only a manager can fill it in."]
  })
}
