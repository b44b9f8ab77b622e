// Setting up a library, and finding or changing its tables and areas.
import calls { Edit, ExportCall }
import server/scenarios { TestClient }
import ../../share/furniture { Table }
import ../areas
import ../tables { Details }
import ../time_zone
import ./accounts { signed_in }

// Sets up a library with these tables and their seats, and returns its manager. It keeps UTC, so
// it's 9 AM there on Monday, March 1.
pub fn library_of(listed: [(Str, Int)]) -> TestClient {
  manager = signed_in("manager")
  set_zone(manager, "UTC")
  add_tables(manager, listed)
  manager
}

fn add_tables(manager: TestClient, listed: [(Str, Int)], area: Str = "") {
  for (name, seats) in listed { manager.send(Server.tables.add(name, seats, 1, area)) }
}

// It has 12 seats, and no areas.
pub fn small_library() -> TestClient { library_of([("Window", 4), ("Oak", 6), ("Nook", 2)]) }

// It has 20 seats.
pub fn library_with_areas() -> TestClient {
  manager = library_of([])
  add_tables(manager, [("Oak", 4), ("Elm", 6)], area: "Children")
  add_tables(manager, [("Ash", 4), ("Yew", 2)], area: "Silent")
  add_tables(manager, [("Fir", 4)])
  manager
}

pub fn set_zone(manager: TestClient, name: Str) {
  saved = manager.send(Server.time_zone.chosen())
  _ = manager.send(Server.time_zone.choose(Edit.of(saved, some(Text(name)))))
}

pub fn table_named(client: TestClient, name: Str) -> Table {
  client.send(Server.tables.list()).first_where(it => it.name == name) else panic("not listed")
}

pub fn move_to_area(manager: TestClient, name: Str, area: Str) {
  (listed, areas) = (table_named(manager, name), manager.send(Server.areas.list()))
  was = Details { name, seats: listed.seats, area: listed.area_name(areas) }
  _ = manager.send(Server.tables.update(listed.id, Edit.of(was, Details { ..was, area })))
}

pub fn area_id(manager: TestClient, name: Str) -> Text {
  manager.send(Server.areas.list()).first_where(it => it.name == name)?.id
    else panic("no such area")
}

pub fn renaming(manager: TestClient, name: Str, new_name: Str) -> ExportCall<Text> {
  Server.areas.rename(area_id(manager, name), Edit.of(Text(name), Text(new_name)))
}
