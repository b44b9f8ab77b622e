// Using a round's screen in a tab, and reading it back.
import test_tabs { BrowserTab, css, in_row }
import server/scenarios { TestClient, becomes_true, wait }
import ../rounds
import ./accounts { invited }
import ./library { small_library }

// Sets up the small library, and returns a round's id, Ann's tab with that round open, and her
// colleague Bo.
pub fn shared_round() -> (Text, BrowserTab, TestClient) {
  round = small_library().send(Server.rounds.start())
  (copy round, invited("Ann", :staff).0.open_tab("/rounds/{round}"), invited("Bo", :staff).0)
}

pub fn pick(tab: BrowserTab, name: Str, people: Int, belongings: Int) {
  tab.click(in_row(name, "People: {people}"))
  tab.click(in_row(name, "Only belongings: {belongings}"))
}

// Presses a button that ends a count, and waits until the tables take taps again.
pub fn finish(tab: BrowserTab, button: Str) {
  tab.click(button)
  wait(1s)
}

pub fn saved_counts(tab: BrowserTab) -> List<Text> { tab.texts(css(".saved p")) }

// The tables on show that have picks which aren't saved.
pub fn waiting(tab: BrowserTab) -> List<Text> {
  tab.texts(css("li:has(button.primary, .clash) h2"))
}

pub fn wait_for_closing(tab: BrowserTab) {
  tab.hide()
  wait(1h)
  tab.show()
  expect becomes_true(5s, () => tab.has_text(css("main"), "This round"))
}
