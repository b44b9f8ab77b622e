// Picks that a round's closing cuts off. Children has Oak (4 seats) and Elm (6), Silent has Ash (4)
// and Yew (2), and Fir (4) has no area.
import test_tabs { BrowserTab, css, in_row }
import server/scenarios { TestClient, becomes_true, wait }
import ./main { play }
import ./helpers/counts { count, counts_in, staffed_round }
import ./helpers/sheet { wait_for_closing }

with scenarios, test_tabs

// The name and the lines of each table that's in sight.
fn in_sight(tab: BrowserTab) -> List<Text> { tab.texts(css(".sheet :is(h2, p)")) }

test "a correction and a pick in another area stay in sight when the round closes" {
  play(() => {
    (_, ann, bo, round) = staffed_round()
    count(bo, round, "Oak", 3)
    tab = ann.open_tab("/rounds/{round}")
    tab.click("Change")
    tab.click(in_row("Oak", "People: 1"))
    tab.click(in_row("Fir", "People: 2"))
    tab.type("Area", "Children")
    tab.click("Hide counted tables")
    wait_for_closing(tab)
    expect in_sight(tab) == [
      "Oak", "3 people, 1 empty", "Not saved: 1 person, 3 empty",
      "Elm", "Not counted",
      "Fir", "Not counted", "Not saved: 2 people, 2 empty",
    ]
    expect counts_in(ann, round) == ["Oak 3 Bo"]
  })
}

test "a clash that Ann hadn't settled stays in sight when the round closes" {
  play(() => {
    (_, ann, bo, round) = staffed_round()
    tab = ann.open_tab("/rounds/{round}")
    tab.click("Hide counted tables")
    tab.click(in_row("Elm", "People: 1"))
    count(bo, round, "Elm", 4)
    expect becomes_true(2s, () => tab.is_visible("Keep theirs"))
    wait_for_closing(tab)
    expect tab.texts(css("li[aria-label=Elm] p"))
      == ["4 people, 2 empty", "Not saved: 1 person, 5 empty"]
  })
}

// How far a table has got. Ann picks 1 person, and Bo counts 2.
type Stage = untouched | counted | picked | being_corrected | clashing | given_up

const areas: List<Text> = ["Whole library", "Children", "Silent", "No area"]

const tables: List<(Text, Text)> = [
  ("Oak", "Children"), ("Elm", "Children"), ("Ash", "Silent"), ("Yew", "Silent"),
  ("Fir", "No area"),
]

test "a table with cut-off picks is in sight in every view, and the others follow the view" (
  stages: [Stage; 5],
) {
  set_time_limit(5m)
  play(() => {
    (_, ann, bo, round) = staffed_round()
    tab = ann.open_tab("/rounds/{round}")
    for at, (name, _) in tables { reach(stages[at], tab, bo, round, name) }
    wait_for_closing(tab)
    for area in areas {
      tab.type("Area", area)
      has_switch = tab.is_visible("Hide counted tables")
      for hides in [false, true] {
        var names = List<Text>(), cut_off = List<Text>()
        for at, (name, its_area) in tables {
          is_cut_off = stages[at] is :picked | :being_corrected | :clashing
          is_hidden = hides and has_switch and stages[at] is not :untouched
          if is_cut_off or ((area == areas[0] or area == its_area) and not is_hidden) {
            names.push(name)
          }

          if is_cut_off { cut_off.push(name) }
        }

        expect tab.texts(css(".sheet h2")) == names
        expect names.filter(
          name => tab.has_text(css("li[aria-label={name}]"), "Not saved: 1 person")
        ) == cut_off
        if has_switch { tab.click("Hide counted tables") }
      }
    }
  })
}

fn reach(stage: Stage, tab: BrowserTab, bo: TestClient, round: Str, name: Str) {
  if stage is :counted | :being_corrected | :given_up {
    count(bo, round, name, 2)
    wait(2s)
  }

  if stage is :being_corrected | :given_up { tab.click(in_row(name, "Change")) }
  if stage is not :untouched | :counted { tab.click(in_row(name, "People: 1")) }
  if stage is :given_up { tab.click(in_row(name, "Cancel")) }
  if stage is :clashing { count(bo, round, name, 2) }
  wait(2s)
}
