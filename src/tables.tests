import test_tabs { BrowserTab, css }
import server/scenarios { TestClient, anonymous }
import ./main { play }
import ./helpers/accounts { invited, signed_in }
import ./helpers/library { small_library, table_named }

with scenarios

fn open_tables(manager: TestClient) -> BrowserTab { manager.open_tab("/tables") }

fn add_by_form(tab: BrowserTab, name: Str, seats: Int, how_many: Int = 1) {
  tab.type("Name", name)
  tab.type("Seats at each", "{seats}")
  tab.type("How many", "{how_many}")
  tab.click("Add")
}

test "a new library has no tables, and a visitor can't ask" with test_tabs {
  play(() => {
    expect open_tables(signed_in("manager")).has_text(css("main"), "No tables yet.")
    expect anonymous().send(Server.tables.list()) fails e and e.kind is :signed_out
  })
}

test "tables that are added together are numbered on from those that are there" with test_tabs {
  play(() => {
    tab = open_tables(signed_in("manager"))
    add_by_form(tab, "Window", 4, how_many: 2)
    add_by_form(tab, " Big oak ", 8)
    add_by_form(tab, "Window", 1, how_many: 2)
    expect tab.texts(css(".listed strong"))
      == ["Window 1", "Window 2", "Big oak", "Window 3", "Window 4"]
    expect tab.texts(css(".listed small")) == ["4 seats", "4 seats", "8 seats", "1 seat", "1 seat"]
    expect tab.is_visible("5 tables with 18 seats. Changes apply from the next round.")
  })
}

test "a mistake in a new table is explained, and nothing is added" with test_tabs {
  play(() => {
    tab = open_tables(signed_in("manager"))
    add_by_form(tab, "Café", 4)
    add_by_form(tab, "CAFÉ", 2)
    expect tab.is_visible("There's already a table called CAFÉ.")
    add_by_form(tab, "Nook", 0)
    expect tab.is_visible("A table has from 1 to 20 seats.")
    add_by_form(tab, "Nook", 2, how_many: 200)
    expect tab.is_visible("A library can list up to 200 tables.")
    add_by_form(tab, "n".repeat(40), 2, how_many: 2)
    expect tab.is_visible("Enter a name of up to 40 characters, with its number.")
    expect tab.texts(css(".listed strong")) == ["Café"]
  })
}

test "two tables can't have names that differ only in their spaces" {
  play(() => {
    (manager, space) = (small_library(), each("  ", "\t", "\u{a0}"))
    manager.send(Server.tables.add("Big oak", 4, 2))
    twin: Text = "Big{space}oak 1"
    expect manager.send(Server.tables.add(twin, 4, 1)) fails e
      and e.message == "There's already a table called Big oak 1."
    change = Edit.of(Details { name: "Oak", seats: 6 }, Details { name: twin, seats: 6 })
    expect manager.send(Server.tables.update(table_named(manager, "Oak").id, change)) fails e
      and e.message == "There's already a table called Big oak 1."
    manager.send(Server.tables.add("Big{space}oak", 4, 2))
    expect manager.send(Server.tables.list()).last()?.name == "Big oak 4"
  })
}

test "a manager edits a table, and removes it" with test_tabs {
  play(() => {
    tab = open_tables(signed_in("manager"))
    add_by_form(tab, "Window", 4, how_many: 2)
    tab.click("Edit Window 1")
    tab.type("Its name", "window 2")
    tab.type("Its seats", "6")
    tab.click("Save")
    expect tab.is_visible("There's already a table called window 2.")
    tab.type("Its name", "Bay")
    tab.click("Save")
    expect tab.texts(css(".listed .words > *")) == ["Bay", "6 seats", "Window 2", "4 seats"]
    tab.click("Remove Bay")
    tab.click(css("dialog button", text: "Remove"))
    expect tab.texts(css(".listed strong")) == ["Window 2"]
  })
}

test "a table moves ahead of another, or to the end" {
  play(() => {
    manager = signed_in("manager")
    manager.send(Server.tables.add("T", 4, 3))
    ids = manager.send(Server.tables.list()).map(it => it.id)
    manager.send(Server.tables.move(ids[2], ids[1]))
    expect manager.send(Server.tables.list()).map(it => it.name) == ["T 1", "T 3", "T 2"]
    manager.send(Server.tables.move(ids[0], none))
    expect manager.send(Server.tables.list()).map(it => it.name) == ["T 3", "T 2", "T 1"]
  })
}

test "the order that a manager makes on the page is the next round's" with test_tabs {
  set_time_limit(2m)
  play(() => {
    manager = small_library()
    tab = open_tables(manager)
    tab.focus(css("main li:first-child > button"))
    for key in ["space", "down", "space"] { tab.press(key) }
    tab.click("Rounds")
    tab.click("Start counting")
    expect tab.texts(css(".sheet h2")) == ["Oak", "Window", "Nook"]
  })
}

test "a table isn't edited or removed from a screen that's behind, or by staff" {
  play(() => {
    (manager, (ann, _)) = (signed_in("manager"), invited("ann", :staff))
    manager.send(Server.tables.add("Bay", 4, 1))
    bay = table_named(manager, "Bay")
    change = Edit.of(Details { name: "Bay", seats: 4 }, Details { name: "Bay", seats: 6 })
    (editing, removing) = (Server.tables.update(bay.id, change), Server.tables.remove(Seen.of(bay)))
    expect ann.send(Server.tables.add("Nook", 2, 1)) fails e and e.kind is :forbidden
    expect ann.send(Server.tables.move(bay.id, none)) fails e and e.kind is :forbidden
    expect ann.send(editing) fails e and e.kind is :forbidden
    expect ann.send(removing) fails e and e.message == "Only a manager can do that."

    _ = manager.send(editing)
    expect manager.send(editing) fails e and e.code == "changed_elsewhere"
    expect manager.send(removing) fails e and e.code == "changed_elsewhere"
  })
}
