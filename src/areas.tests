import calls { Edit, Seen }
import tasks
import test_tabs { BrowserTab, css, role }
import server/scenarios { TestClient }
import ./account { signed_in }
import ./main { play }
import ./people { invited }
import ./tables { Details, table_named }
import ./time_zone { set_zone }

with scenarios, test_tabs

// Sets up a library of 20 seats, and returns its manager. It's 9 AM there on Monday, March 1.
pub fn library_with_areas() -> TestClient {
  manager = signed_in("manager")
  set_zone(manager, "UTC")
  for (name, seats, area) in [
    ("Oak", 4, "Children"),
    ("Elm", 6, "Children"),
    ("Ash", 4, "Silent"),
    ("Yew", 2, "Silent"),
    ("Fir", 4, ""),
  ] {
    manager.send(Server.tables.add(name, seats, 1, area))
  }

  manager
}

pub fn move_to_area(manager: TestClient, name: Str, area: Str) {
  (listed, areas) = (table_named(manager, name), manager.send(Server.areas.list()))
  was = Details { name, seats: listed.seats, area: listed.area_name(areas) }
  _ = manager.send(Server.tables.update(listed.id, Edit.of(was, Details { ..was, area })))
}

fn area_names(manager: TestClient) -> List<Text> {
  manager.send(Server.areas.list()).map(it => it.name)
}

fn rows(tab: BrowserTab) -> List<Text> { tab.texts(css(".listed small")) }

test "a manager gives new tables an area, by typing its name or picking it" {
  play(() => {
    tab = library_with_areas().open_tab("/tables")
    tab.type("Name", "Pine")
    tab.type("How many", "2")
    tab.type("Area", " no  AREA")
    tab.click("Add")
    expect tab.is_visible("An area can't be called no AREA.") and rows(tab).size == 5
    tab.type("Area", "Café")
    tab.click("Add")
    expect tab.value("Area") == ""

    tab.type("Name", "Box")
    tab.type("Area", "sil")
    tab.click(role(:option, "Silent"))
    tab.click("Add")
    expect rows(tab)[3..]
      == ["2 seats · Silent", "4 seats", "4 seats · Café", "4 seats · Café", "4 seats · Silent"]
  })
}

test "a manager moves a table to another area or to none, and other edits leave it where it is" {
  play(() => {
    tab = library_with_areas().open_tab("/tables")
    for (label, typed, shown) in [
      ("Its seats", "5", "5 seats · Children"),
      ("Its area", " SILENT ", "5 seats · Silent"),
      ("Its area", "", "5 seats"),
    ] {
      tab.click("Edit Oak")
      tab.type(label, typed)
      tab.click("Save")
      expect rows(tab)[0] == shown
    }

    tab.click("Edit Elm")
    expect tab.value("Its area") == "Children"
    tab.type("Its area", "Whole library")
    tab.click("Save")
    expect tab.is_visible("An area can't be called Whole library.")
    tab.click("Cancel")
    tab.click("Remove Elm")
    tab.click(css("dialog button", text: "Remove"))
    expect rows(tab).size == 4
  })
}

test "a name means its area whatever the capitals or spaces, even when that has no tables" {
  play(() => {
    (manager, longest) = (library_with_areas(), "é".repeat(19) + " " + "w".repeat(20))
    move_to_area(manager, "Fir", " {longest.replace(" ", "  ")} ")
    area_id = table_named(manager, "Fir").area_id
    move_to_area(manager, "Fir", "\u{a0}")
    expect table_named(manager, "Fir").area_id is none
    move_to_area(manager, "Oak", "E\u{301}".repeat(19) + "\t" + "W".repeat(20))
    expect table_named(manager, "Oak").area_id == area_id

    expect move_to_area(manager, "Oak", longest + "w") fails e
      and e.message == "Enter an area's name of up to 40 characters."
    expect manager.send(Server.tables.add("Oak", 4, 1, "Attic")) fails _
    expect area_names(manager) == ["Children", longest, "Silent"]
  })
}

test "a screen that's behind doesn't move a table back, or remove one that has moved" {
  play(() => {
    manager = library_with_areas()
    (oak, was) = (table_named(manager, "Oak"), Details { name: "Oak", seats: 4, area: "Children" })
    move_to_area(manager, "Oak", "Silent")
    expect manager.send(Server.tables.update(oak.id, Edit.of(was, Details {
      ..was,
      seats: 5,
    }))) fails e and e.code == "changed_elsewhere"

    expect manager.send(Server.tables.remove(Seen.of(oak))) fails e
      and e.code == "changed_elsewhere"
  })
}

test "managers who name a new area at the same time get the same one" {
  play(() => {
    managers = [signed_in("manager"), invited("dee", :manager).0]
    simulate(only: [], () => {
      _ = tasks.map_index(
        2,
        i => managers[i].send(Server.tables.add("T{i}", 4, 1, ["Café", "CAFÉ"][i])),
      )
      expect area_names(managers[0]).size == 1
      expect table_named(managers[0], "T0").area_id == table_named(managers[0], "T1").area_id
    })
  })
}
