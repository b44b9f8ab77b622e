import tasks
import server/scenarios { TestClient, wait }
import ./account { signed_in }
import ./main { play }
import ./people { invited }
import ./tables
import ./time_zone { set_zone }

with scenarios

// Sets up a library of 12 seats, and returns its manager. It's 9 AM there on Monday, March 1.
pub fn small_library() -> TestClient {
  manager = signed_in("manager")
  set_zone(manager, "UTC")
  manager.send(Server.tables.add("Window", 4, 1))
  manager.send(Server.tables.add("Oak", 6, 1))
  manager.send(Server.tables.add("Nook", 2, 1))
  manager
}

pub fn on_date(text: Str) -> time.Date { time.Date.parse(text) else panic("not a date") }

test "staff who start a round at the same time get the same one, until the hour turns" {
  play(() => {
    simulate(only: [], () => {
      staff = [small_library(), invited("ann", :staff).0, invited("bo", :staff).0]
      ids = tasks.map_index(staff.size, i => staff[i].send(Server.rounds.start()))
      expect ids[0] == ids[1] and ids[1] == ids[2]
      wait(1h)
      expect staff[1].send(Server.rounds.start()) != ids[0]
    })
  })
}

test "a round needs a time zone and a table" {
  play(() => {
    manager = signed_in("manager")
    expect manager.send(Server.rounds.start()) fails e and e.message.contains("time zone first")
    set_zone(manager, "UTC")
    expect manager.send(Server.rounds.start()) fails e and e.message.contains("tables first")
  })
}

test "hours go by the library's clock, and one that's taken or hasn't come is refused" {
  play(() => {
    manager = small_library()
    set_zone(manager, "Pacific/Honolulu")  // It's still 11 PM on Sunday there.
    _ = manager.send(Server.rounds.start())
    (sunday, monday) = (on_date("2027-02-28"), on_date("2027-03-01"))
    expect manager.send(Server.rounds.add_earlier(sunday, 23)) fails e
      and e.message == "That hour already has a round."
    for date in [monday, on_date("9999-12-31")] {
      expect manager.send(Server.rounds.add_earlier(date, 0)) fails e
        and e.message == "That hour hasn't come yet."
    }

    adding = Server.rounds.add_earlier(sunday, 22)
    expect invited("ann", :staff).0.send(adding) fails e and e.kind is :forbidden
    _ = manager.send(adding)
  })
}
