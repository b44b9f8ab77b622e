// Filling in rounds and reading their counts, by calling the server as a screen would.
import calls { ExportCall, Seen }
import time
import server/scenarios { TestClient }
import ../../share/seating { Tally }
import ../counting { Line }
import ../rounds
import ./accounts { invited }
import ./library { library_with_areas, small_library }

pub fn on_date(text: Str) -> time.Date { time.Date.parse(text) else panic("not a date") }

// What staff found at a table: its people and belongings, or else `out_of_use`.
pub type Found = (Int, Int)?

pub const out_of_use: Found = none

pub fn line_for(client: TestClient, round_id: Str, name: Str) -> Line {
  lines = client.send(Server.counting.sheet_for(round_id)).lines
  lines.first_where(line => line.table.name == name) else panic("not in the round")
}

// Each table that has a count, with its people and its counter.
pub fn counts_in(client: TestClient, round_id: Str) -> List<Text> {
  client.send(Server.counting.sheet_for(round_id)).lines.filter_map(line => {
    saved = try line.count
    people: Text = if saved.tally.is_out_of_use { "out" } else { "{saved.tally.people}" }
    "{line.table.name} {people} {saved.counter}"
  })
}

// The call that a screen showing this line would make.
pub fn saving(round_id: Str, line: Line, people: Int, belongings: Int = 0) -> ExportCall<()> {
  saving_found(round_id, line, (people, belongings))
}

fn saving_found(round_id: Str, line: Line, found: Found) -> ExportCall<()> {
  tally = match found {
    some((people, belongings)) => Tally { people, belongings }
    none => Tally { is_out_of_use: true }
  }

  Server.counting.save_count(round_id, line.table.id, Seen.of(line.count?.id), tally)
}

// The call that puts an area out of use, from a screen that shows the round as it is now.
pub fn saving_area(client: TestClient, round_id: Str, area_name: Str) -> ExportCall<()> {
  shown = client.send(Server.counting.sheet_for(round_id))
  area = shown.areas.first_where(it => it.name == area_name) else panic("not in the round")
  seen_ids = Set.of(shown.lines.filter_map(line => line.count?.id))
  Server.counting.save_area_out_of_use(round_id, area.id, seen_ids)
}

// Looks at a table, and then counts it.
pub fn count(client: TestClient, round_id: Str, name: Str, people: Int, belongings: Int = 0) {
  client.send(saving(round_id, line_for(client, round_id, name), people, belongings))
}

pub fn put_out_of_use(client: TestClient, round_id: Str, name: Str) {
  client.send(saving_found(round_id, line_for(client, round_id, name), out_of_use))
}

// The counts are in the tables' order. With too few of them, the round is left unfinished.
fn fill_in(client: TestClient, round_id: Str, counts: [Found]) {
  lines = client.send(Server.counting.sheet_for(round_id)).lines
  for at, found in counts { client.send(saving_found(round_id, lines[at], found)) }
}

// Fills in a round from paper.
pub fn add_round(manager: TestClient, date: Str, hour: Int, counts: [Found]) {
  fill_in(manager, manager.send(Server.rounds.add_earlier(on_date(date), hour)), counts)
}

// Fills in this hour's round, and returns its id.
pub fn walk_round(client: TestClient, counts: [Found]) -> Text {
  round_id = client.send(Server.rounds.start())
  fill_in(client, round_id, counts)
  round_id
}

// Looks at a round, and then deletes it.
pub fn delete_round(manager: TestClient, round_id: Str) {
  lines = manager.send(Server.counting.sheet_for(round_id)).lines
  manager.send(Server.rounds.delete(round_id, Seen.of(lines.map(line => line.count?.id))))
}

// Sets up the library with areas, and returns the manager, Ann, Bo and this hour's round.
pub fn staffed_round() -> (TestClient, TestClient, TestClient, Text) {
  manager = library_with_areas()
  round = manager.send(Server.rounds.start())
  (manager, invited("Ann", :staff).0, invited("Bo", :staff).0, round)
}

// Sets up the small library with February's rounds, and returns a viewer. The comments give each
// table's empty seats as found, and then cleared.
pub fn month_of_rounds() -> TestClient {
  manager = small_library()
  add_round(manager, "2027-02-01", 14, [(4, 0), (6, 0), (2, 0)])  // a day too old for four weeks
  add_round(manager, "2027-02-02", 15, [(0, 0), (0, 0), (0, 0)])  // Tuesday: 4 6 2, and the same
  add_round(manager, "2027-02-20", 14, [(1, 0), (1, 2), (0, 1)])  // Saturday: 3 3 1, and 3 5 2
  add_round(manager, "2027-02-27", 14, [(1, 1), (4, 0), (1, 1)])  // Saturday: 2 2 0, and 3 2 1
  add_round(manager, "2027-02-27", 15, [(4, 0), (6, 0)])          // unfinished
  invited("vi").0
}
