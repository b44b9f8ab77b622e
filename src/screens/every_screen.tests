// What has to be true of every screen.
import test_tabs { css, in_row }
import server/scenarios
import ../counting
import ../main { play }
import ../rounds
import ../tables
import ../helpers/accounts { invited }
import ../helpers/charts { choose }
import ../helpers/counts { count, put_out_of_use, saving }
import ../helpers/library { library_of, small_library }
import ../helpers/phone { fits_phone }

with scenarios, test_tabs

test "each role is offered its own screens, and is told why it can't open the others" {
  play(() => {
    manager = small_library().open_tab("/")
    (staff, viewer) = (invited("ann", :staff).0.open_tab("/"), invited("vi").0.open_tab("/"))
    expect manager.texts(css("nav a")) == ["By day", "Patterns", "Rounds", "Tables", "People"]
    expect staff.texts(css("nav a")) == ["By day", "Patterns", "Rounds"]
    expect viewer.texts(css("nav a")) == ["By day", "Patterns"]
    staff.visit("/tables")
    expect staff.is_visible("Only a manager can do that.")
    viewer.visit("/rounds")
    expect viewer.is_visible("Only the library's staff can see rounds and count tables.")
  })
}

test "every screen fits a small phone, even with the longest name on the largest table" {
  set_time_limit(2m)
  play(() => {
    (manager, name) = (small_library(), "W".repeat(40))
    manager.send(Server.tables.add(name, 20, 1))
    round = manager.send(Server.rounds.start())
    for listed in manager.send(Server.tables.list()) { count(manager, round, listed.name, 1, 1) }
    tab = manager.open_tab("/")
    tab.resize(360, 740)
    screens: List<Text> = ["/", "/patterns", "/rounds", "/rounds/{round}", "/tables", "/people"]
    for address in screens {
      tab.visit(address)
      expect not tab.overflows_horizontally(css("html"))
    }
  })
}

test "every screen fits a small phone, with 200 tables in 20 areas that have the longest names" {
  set_time_limit(5m)
  play(() => {
    manager = library_of([])
    names = List.filled_by(20, at => "{"W".repeat(38)}{at.zero_pad(2)}")
    for name in names { manager.send(Server.tables.add("T", 20, 10, name)) }
    round = manager.send(Server.rounds.start())
    for line in manager.send(Server.counting.sheet_for(round)).lines {
      manager.send(saving(round, line, 1))
    }

    put_out_of_use(manager, round, "T 1")
    tab = manager.open_tab("/")
    tab.resize(360, 740)
    for name in names[..2] { choose(tab, name) }
    for screen in ["By day", "Patterns"] {
      tab.click(screen)
      tab.click("Areas")
      expect fits_phone(tab, ".chip, [role=listbox], .showing")
      expect not tab.overflows_horizontally(css("[role=listbox]"))
      tab.press("escape")
    }

    screens: List<Text> = ["/", "/patterns", "/rounds", "/people", "/rounds/{round}"]
    for address in screens {
      tab.visit(address)
      expect fits_phone(tab, "main")
    }

    tab.type("Area", names[0])
    tab.click(in_row("T 1", "Change"))
    expect fits_phone(tab, "select, .sheet")
    tab.visit("/tables")
    tab.type("Area", "w")
    expect fits_phone(tab, "[role=listbox], .areas button")
    expect not tab.overflows_horizontally(css("[role=listbox]"))
    tab.press("escape")
    tab.click("Rename {names[0]}")
    tab.type("Its name", names[1])
    tab.click("Save")
    expect tab.is_visible("There's already an area called {names[1]}.")
    expect not tab.overflows_horizontally(css("dialog"))
  })
}
