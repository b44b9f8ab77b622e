// Picks that a round's closing cuts off. Children has Oak (4 seats) and Elm (6), Silent has Ash (4)
// and Yew (2), and Fir (4) has no area.
import test_tabs { BrowserTab, css, in_row }
import server/scenarios { becomes_true, wait }
import ./counting { count }
import ./main { play }
import ./whole_area { counts_in, staffed_round }

with scenarios, test_tabs

fn wait_for_closing(tab: BrowserTab) {
  tab.hide()
  wait(1h)
  tab.show()
  expect becomes_true(5s, () => tab.has_text(css("main"), "This round"))
}

// The name and the lines of each table that's in sight.
fn in_sight(tab: BrowserTab) -> List<Text> { tab.texts(css(".sheet :is(h2, p)")) }

test "a correction and a pick in another area stay in sight when the round closes" {
  play(() => {
    (_, ann, bo, round) = staffed_round()
    count(bo, round, "Oak", 3)
    tab = ann.open_tab("/rounds/{round}")
    tab.click("Change")
    tab.click(in_row("Oak", "People: 1"))
    tab.click(in_row("Fir", "People: 2"))
    tab.type("Area", "Children")
    tab.click("Hide counted tables")
    wait_for_closing(tab)
    expect in_sight(tab) == [
      "Oak", "3 people, 1 empty", "Not saved: 1 person, 3 empty",
      "Elm", "Not counted",
      "Fir", "Not counted", "Not saved: 2 people, 2 empty",
    ]
    expect counts_in(ann, round) == ["Oak 3 Bo"]
  })
}

test "a clash that Ann hadn't settled stays in sight when the round closes" {
  play(() => {
    (_, ann, bo, round) = staffed_round()
    tab = ann.open_tab("/rounds/{round}")
    tab.click("Hide counted tables")
    tab.click(in_row("Elm", "People: 1"))
    count(bo, round, "Elm", 4)
    expect becomes_true(2s, () => tab.is_visible("Keep theirs"))
    wait_for_closing(tab)
    expect tab.texts(css("li[aria-label=Elm] p"))
      == ["4 people, 2 empty", "Not saved: 1 person, 5 empty"]
  })
}
