// The manager's screen of tables, with their areas and the time zone.
import test_tabs { BrowserTab, css, open_blank_tab, role }
import server/scenarios { TestClient, anonymous }
import ../areas
import ../main { play }
import ../tables
import ../time_zone
import ../helpers/accounts { sign_in_by_form, signed_in }
import ../helpers/library { library_with_areas, small_library }

with scenarios, test_tabs

fn open_tables(manager: TestClient) -> BrowserTab { manager.open_tab("/tables") }

fn add_by_form(tab: BrowserTab, name: Str, seats: Int, how_many: Int = 1) {
  tab.type("Name", name)
  tab.type("Seats at each", "{seats}")
  tab.type("How many", "{how_many}")
  tab.click("Add")
}

fn rows(tab: BrowserTab) -> List<Text> { tab.texts(css(".listed small")) }

test "a new library has no tables, and a visitor can't ask" {
  play(() => {
    expect open_tables(signed_in("manager")).has_text(css("main"), "No tables yet.")
    expect anonymous().send(Server.tables.list()) fails e and e.kind is :signed_out
  })
}

test "tables that are added together are numbered on from those that are there" {
  play(() => {
    tab = open_tables(signed_in("manager"))
    add_by_form(tab, "Window", 4, how_many: 2)
    add_by_form(tab, " Big oak ", 8)
    add_by_form(tab, "Window", 1, how_many: 2)
    expect tab.texts(css(".listed strong"))
      == ["Window 1", "Window 2", "Big oak", "Window 3", "Window 4"]
    expect tab.texts(css(".listed small")) == ["4 seats", "4 seats", "8 seats", "1 seat", "1 seat"]
    expect tab.is_visible("5 tables with 18 seats. Changes apply from the next round.")
  })
}

test "a mistake in a new table is explained, and nothing is added" {
  play(() => {
    tab = open_tables(signed_in("manager"))
    add_by_form(tab, "Café", 4)
    add_by_form(tab, "CAFÉ", 2)
    expect tab.is_visible("There's already a table called CAFÉ.")
    add_by_form(tab, "Nook", 0)
    expect tab.is_visible("A table has from 1 to 20 seats.")
    add_by_form(tab, "Nook", 2, how_many: 200)
    expect tab.is_visible("A library can list up to 200 tables.")
    add_by_form(tab, "n".repeat(40), 2, how_many: 2)
    expect tab.is_visible("Enter a name of up to 40 characters, with its number.")
    expect tab.texts(css(".listed strong")) == ["Café"]
  })
}

test "if the last of ten names is too long, no table is added, and nor is their new area" {
  play(() => {
    manager = library_with_areas()
    tab = open_tables(manager)
    tab.type("Area", "Teens")
    add_by_form(tab, "n".repeat(38), 4, how_many: 10)
    expect tab.is_visible("Enter a name of up to 40 characters, with its number.")
    expect manager.send(Server.tables.list()).size == 5
    expect manager.send(Server.areas.list()).map(it => it.name) == ["Children", "Silent"]
    add_by_form(tab, "n".repeat(38), 4, how_many: 9)
    expect rows(tab)[5..] == List.filled(9, Text("4 seats · Teens"))
  })
}

test "a manager edits a table, and removes it" {
  play(() => {
    tab = open_tables(signed_in("manager"))
    add_by_form(tab, "Window", 4, how_many: 2)
    tab.click("Edit Window 1")
    tab.type("Its name", "window 2")
    tab.type("Its seats", "6")
    tab.click("Save")
    expect tab.is_visible("There's already a table called window 2.")
    tab.type("Its name", "Bay")
    tab.click("Save")
    expect tab.texts(css(".listed .words > *")) == ["Bay", "6 seats", "Window 2", "4 seats"]
    tab.click("Remove Bay")
    tab.click(css("dialog button", text: "Remove"))
    expect tab.texts(css(".listed strong")) == ["Window 2"]
  })
}

test "the order that a manager makes on the page is the next round's" {
  set_time_limit(2m)
  play(() => {
    manager = small_library()
    tab = open_tables(manager)
    tab.focus(css("main li:first-child > button"))
    for key in ["space", "down", "space"] { tab.press(key) }
    tab.click("Rounds")
    tab.click("Start counting")
    expect tab.texts(css(".sheet h2")) == ["Oak", "Window", "Nook"]
  })
}

test "a manager gives new tables an area, by typing its name or picking it" {
  play(() => {
    tab = library_with_areas().open_tab("/tables")
    tab.type("Name", "Pine")
    tab.type("How many", "2")
    tab.type("Area", " no  AREA")
    tab.click("Add")
    expect tab.is_visible("An area can't be called no AREA.") and rows(tab).size == 5
    tab.type("Area", "Café")
    tab.click("Add")
    expect tab.value("Area") == ""

    tab.type("Name", "Box")
    tab.type("Area", "sil")
    tab.click(role(:option, "Silent"))
    tab.click("Add")
    expect rows(tab)[3..]
      == ["2 seats · Silent", "4 seats", "4 seats · Café", "4 seats · Café", "4 seats · Silent"]
  })
}

test "a manager moves a table to another area or to none, and other edits leave it where it is" {
  play(() => {
    tab = library_with_areas().open_tab("/tables")
    for (label, typed, shown) in [
      ("Its seats", "5", "5 seats · Children"),
      ("Its area", " SILENT ", "5 seats · Silent"),
      ("Its area", "", "5 seats"),
    ] {
      tab.click("Edit Oak")
      tab.type(label, typed)
      tab.click("Save")
      expect rows(tab)[0] == shown
    }

    tab.click("Edit Elm")
    expect tab.value("Its area") == "Children"
    tab.type("Its area", "Whole library")
    tab.click("Save")
    expect tab.is_visible("An area can't be called Whole library.")
    tab.click("Cancel")
    tab.click("Remove Elm")
    tab.click(css("dialog button", text: "Remove"))
    expect rows(tab).size == 4
  })
}

test "a manager renames an area, but not to another's name or a reserved one" {
  play(() => {
    tab = library_with_areas().open_tab("/tables")
    tab.click("Rename Children")
    for (typed, refusal) in [
      ("silent", "There's already an area called Silent."),
      ("no area", "An area can't be called no area."),
      ("WHOLE  library", "An area can't be called WHOLE library."),
      ("w".repeat(41), "Enter an area's name of up to 40 characters."),
      (" ", "Enter an area's name of up to 40 characters."),
    ] {
      tab.type("Its name", typed)
      tab.click("Save")
      expect tab.is_visible(refusal)
    }

    tab.type("Its name", " Young  readers")
    tab.click("Save")
    tab.click("Rename Silent")
    tab.type("Its name", "SILENT")
    tab.click("Save")
    expect rows(tab)[1..3] == ["6 seats · Young readers", "4 seats · SILENT"]
    expect tab.texts(css(".areas .name")) == ["SILENT 2 tables", "Young readers 2 tables"]
  })
}

test "a manager takes their device's time zone, or finds one by its city" {
  play(() => {
    manager = signed_in("manager")
    tab = open_blank_tab()
    tab.set_time_zone("Asia/Singapore")
    tab.visit("/tables")
    sign_in_by_form(tab, "manager", "a-password")
    tab.click("Use this device's, Asia/Singapore")
    tab.click("Save time zone")
    expect manager.send(Server.time_zone.chosen()) == "Asia/Singapore"

    tab.type("Time zone", "new york")
    tab.click(role(:option, "America/New York"))
    tab.click("Save time zone")
    expect manager.send(Server.time_zone.chosen()) == "America/New_York"
  })
}
