import tasks
import server/scenarios { wait }
import ./main { play }
import ./helpers/accounts { invited, signed_in }
import ./helpers/counts { count, line_for, on_date, saving }
import ./helpers/library { set_zone, small_library }

with scenarios

test "staff who start a round at the same time get the same one, until the hour turns" {
  play(() => {
    staff = [small_library(), invited("ann", :staff).0, invited("bo", :staff).0]
    simulate(only: [], () => {
      ids = tasks.map_index(staff.size, i => staff[i].send(Server.rounds.start()))
      expect ids[0] == ids[1] and ids[1] == ids[2]
    })

    first = staff[0].send(Server.rounds.start())
    wait(1h)
    expect staff[1].send(Server.rounds.start()) != first
  })
}

test "a round needs a time zone and a table" {
  play(() => {
    manager = signed_in("manager")
    expect manager.send(Server.rounds.start()) fails e and e.message.contains("time zone first")
    set_zone(manager, "UTC")
    expect manager.send(Server.rounds.start()) fails e and e.message.contains("tables first")
  })
}

test "hours go by the library's clock, and one that's taken or hasn't come is refused" {
  play(() => {
    manager = small_library()
    set_zone(manager, "Pacific/Honolulu")  // It's still 11 PM on Sunday there.
    _ = manager.send(Server.rounds.start())
    (sunday, monday) = (on_date("2027-02-28"), on_date("2027-03-01"))
    expect manager.send(Server.rounds.add_earlier(sunday, 23)) fails e
      and e.message == "That hour already has a round."
    for date in [monday, on_date("9999-12-31")] {
      expect manager.send(Server.rounds.add_earlier(date, 0)) fails e
        and e.message == "That hour hasn't come yet."
    }

    adding = Server.rounds.add_earlier(sunday, 22)
    expect invited("ann", :staff).0.send(adding) fails e and e.kind is :forbidden
    _ = manager.send(adding)
  })
}

test "a round isn't deleted over a count that the manager hasn't seen, or counted afterward" {
  play(() => {
    (manager, (ann, _)) = (small_library(), invited("ann", :staff))
    round = ann.send(Server.rounds.start())
    count(ann, round, "Oak", 1)
    expect manager.send(Server.rounds.delete(round, Seen.of([none, none, none]))) fails e
      and e.code == "changed_elsewhere"

    oak = line_for(manager, round, "Oak")
    deleting = Server.rounds.delete(round, Seen.of([none, oak.count?.id, none]))
    expect ann.send(deleting) fails e and e.kind is :forbidden
    manager.send(deleting)
    expect ann.send(saving(round, oak, 2)) fails e and e.message == "That round has been deleted."
  })
}

test "last hour's round is offered to staff only until it's finished or closed" {
  play(() => {
    manager = small_library()
    wait(30m)
    round = manager.send(Server.rounds.start())
    wait(59m)
    expect manager.send(Server.rounds.desk())?.rounds.size == 1
    if each(true, false) {
      for name in ["Window", "Oak", "Nook"] { count(manager, round, name, 1) }
    } else {
      wait(1m)
    }

    expect manager.send(Server.rounds.desk())?.rounds.size == 0
  })
}

test "a round that's being counted is still offered after the time zone is corrected" {
  play(() => {
    manager = small_library()
    round = manager.send(Server.rounds.start())
    set_zone(manager, "Europe/Berlin")
    expect manager.send(Server.rounds.desk())?.rounds.first()?.id == round
  })
}

test "adding a round from paper doesn't hide last hour's open one" {
  play(() => {
    manager = small_library()
    wait(55m)
    round = manager.send(Server.rounds.start())
    wait(10m)
    _ = manager.send(Server.rounds.add_earlier(on_date("2027-02-20"), 14))
    expect manager.send(Server.rounds.desk())?.rounds.first()?.id == round
  })
}
