// Saving a table's count, or a whole area as out of use. In the library with areas, Children has
// Oak and Elm, Silent has Ash and Yew, and Fir has no area.
import tasks
import server/scenarios { anonymous, kill, move_clock, start, wait }
import ./main { play }
import ./rounds
import ./tables
import ./helpers/accounts { invited }
import ./helpers/counts {
  count, counts_in, line_for, on_date, put_out_of_use, saving, saving_area, staffed_round,
}
import ./helpers/library { area_id, move_to_area, small_library, table_named }

with scenarios

test "of three people who count a table at once, one is saved and the others are told" {
  play(() => {
    staff = [small_library(), invited("ann", :staff).0, invited("bo", :staff).0]
    round = staff[0].send(Server.rounds.start())
    oak = line_for(staff[0], round, "Oak")
    simulate(only: [], () => {
      replies = tasks.map_index(staff.size, i => staff[i].post_call(saving(round, oak, i)))
      winner = replies.find_where(reply => reply.status() < 300)
      expect replies.count(reply => reply.contains("Someone has just counted this table.")) == 2
      expect line_for(staff[0], round, "Oak").count?.tally.people == winner
    })
  })
}

test "a count that was changed and changed back still has to be seen again" {
  play(() => {
    (manager, (ann, _)) = (small_library(), invited("ann", :staff))
    round = ann.send(Server.rounds.start())
    count(ann, round, "Oak", 1)
    late = saving(round, line_for(manager, round, "Oak"), 5)
    count(ann, round, "Oak", 2)
    count(ann, round, "Oak", 1)
    expect manager.send(late) fails e and e.code == "changed_elsewhere"
    count(manager, round, "Oak", 5)
    expect line_for(ann, round, "Oak").count?.counter == "Manager"
  })
}

test "a correction stops an older screen's save, even after a restart with the clock set back" {
  play(() => {
    manager = small_library()
    wait(30m)
    round = manager.send(Server.rounds.start())
    count(manager, round, "Oak", 1)
    late = saving(round, line_for(manager, round, "Oak"), 5)
    kill()
    move_clock(-20m)
    start([])
    count(manager, round, "Oak", 1)
    expect manager.send(late) fails e and e.code == "changed_elsewhere"
  })
}

test "a count can fill its table, but no more" {
  play(() => {
    manager = small_library()
    round = manager.send(Server.rounds.start())
    expect count(manager, round, "Window", 3, 2) fails e
      and e.message == "That table only has 4 seats."
    count(manager, round, "Window", 3, 1)
  })
}

test "a table that's out of use can't have numbers too" {
  play(() => {
    manager = small_library()
    round = manager.send(Server.rounds.start())
    oak = line_for(manager, round, "Oak").table.id
    for (people, is_saved) in [(1, false), (0, true)] {
      tally = "\{\"people\":{people},\"belongings\":0,\"is_out_of_use\":true}"
      body = "\{\"round_id\":\"{round}\",\"table_id\":\"{oak}\",\"seen\":null,\"tally\":{tally}}"
      _ = manager.post("/_calls/counting/save_count", body)
      expect (line_for(manager, round, "Oak").count is not none) == is_saved
    }
  })
}

test "a round keeps the tables that it began with" {
  play(() => {
    manager = small_library()
    round = manager.send(Server.rounds.start())
    manager.send(Server.tables.remove(Seen.of(table_named(manager, "Oak"))))
    manager.send(Server.tables.add("Sofa", 3, 1))
    expect manager.send(Server.counting.sheet_for(round)).lines.map(it => it.table.name)
      == ["Window", "Oak", "Nook"]
    count(manager, round, "Oak", 6)
    sofa = Line { table: table_named(manager, "Sofa"), count: none }
    expect manager.send(saving(round, sofa, 1)) fails e
      and e.message == "That table isn't in this round."
  })
}

test "a round closes to staff after an hour, but not to a manager" {
  play(() => {
    (manager, (ann, _)) = (small_library(), invited("ann", :staff))
    round = ann.send(Server.rounds.start())
    wait(59m)
    count(ann, round, "Oak", 1)
    wait(1m)
    expect count(ann, round, "Nook", 1) fails e and e.message.starts_with("This round has closed.")
    expect put_out_of_use(ann, round, "Nook") fails e and e.kind is :forbidden
    count(manager, round, "Nook", 1)
  })
}

test "a viewer or a visitor can't open a round or count in it" {
  play(() => {
    (manager, (viewer, _)) = (small_library(), invited("vi"))
    round = manager.send(Server.rounds.start())
    call = saving(round, line_for(manager, round, "Oak"), 1)
    expect viewer.send(Server.rounds.start()) fails e and e.kind is :forbidden
    expect viewer.send(Server.counting.sheet_for(round)) fails e and e.kind is :forbidden
    expect viewer.send(call) fails e and e.kind is :forbidden
    expect anonymous().send(call) fails e and e.kind is :signed_out
  })
}

test "a save that's sent again after a crash doesn't undo the correction that followed it" {
  play(() => {
    (manager, (ann, _)) = (small_library(), invited("ann", :staff))
    round = ann.send(Server.rounds.start())
    call = saving(round, line_for(ann, round, "Oak"), 1)
    retrying = ann.with_header("idempotency-key", "first-count")
    _ = simulate(() => retrying.post_call(call))
    retrying.send(call)
    count(manager, round, "Oak", 2, 3)
    kill()
    start([])
    retrying.send(call)
    expect line_for(ann, round, "Oak").count?.tally == Tally { people: 2, belongings: 3 }
  })
}

test "an area's numbers are replaced, and no other area or round changes" {
  play(() => {
    (manager, ann, bo, round) = staffed_round()
    earlier = manager.send(Server.rounds.add_earlier(on_date("2027-03-01"), 8))
    count(manager, earlier, "Oak", 3)
    for name in ["Oak", "Ash"] { count(bo, round, name, 2) }
    ann.send(saving_area(ann, round, "Children"))
    expect counts_in(ann, round) == ["Oak out Ann", "Elm out Ann", "Ash 2 Bo"]
    expect counts_in(ann, earlier) == ["Oak 3 Manager"]
    wait(1h)
    expect counts_in(ann, ann.send(Server.rounds.start())).is_empty()
  })
}

test "a table that's already out of use keeps its count, whether or not Ann had seen that" {
  play(() => {
    (_, ann, bo, round) = staffed_round()
    unaware = saving_area(ann, round, "Children")
    put_out_of_use(bo, round, "Oak")
    oak = line_for(bo, round, "Oak")
    wait(5m)
    ann.send(if each(true, false) { unaware } else { saving_area(ann, round, "Children") })
    expect counts_in(ann, round) == ["Oak out Bo", "Elm out Ann"]
    expect line_for(bo, round, "Oak") == oak
  })
}

test "numbers that Ann hasn't seen stop the whole area, unless they're in another" {
  play(() => {
    (_, ann, bo, round) = staffed_round()
    match each("uncounted", "the same numbers", "out of use") {
      "the same numbers" => count(bo, round, "Elm", 2)
      "out of use" => put_out_of_use(bo, round, "Elm")
      else => {}
    }

    (children, silent) = (saving_area(ann, round, "Children"), saving_area(ann, round, "Silent"))
    count(bo, round, "Elm", 2)
    expect ann.send(children) fails e and e.message.contains("someone has just counted Elm.")
    ann.send(silent)
    expect counts_in(ann, round) == ["Elm 2 Bo", "Ash out Ann", "Yew out Ann"]
  })
}

test "an area is the tables that the round began with in it" {
  play(() => {
    (manager, ann, _, round) = staffed_round()
    move_to_area(manager, "Fir", "Café")
    move_to_area(manager, "Oak", "")
    cafe = Server.counting.save_area_out_of_use(round, area_id(manager, "Café"), Set())
    expect ann.send(cafe) fails e and e.message == "That area isn't in this round."
    ann.send(saving_area(ann, round, "No area"))
    expect counts_in(ann, round) == ["Fir out Ann"]
  })
}

test "only a manager puts an area out of use in a closed or paper round, and that lasts" {
  play(() => {
    (manager, ann, _, round) = staffed_round()
    call = saving_area(manager, round, "Silent")
    expect invited("vi").0.send(call) fails e and e.kind is :forbidden
    expect anonymous().send(call) fails e and e.kind is :signed_out
    wait(1h)
    both = [round, manager.send(Server.rounds.add_earlier(on_date("2027-02-28"), 9))]
    for id in both {
      expect ann.send(saving_area(ann, id, "Silent")) fails e and e.kind is :forbidden
      expect counts_in(ann, id).is_empty()
      manager.send(saving_area(manager, id, "Silent"))
    }

    kill()
    start([])
    for id in both {
      expect counts_in(ann, id) == ["Ash out Manager", "Yew out Manager"]
    }
  })
}

test "of an area and one of its tables that are saved at once, the second is refused" {
  play(() => {
    (_, ann, bo, round) = staffed_round()
    presses = [saving_area(ann, round, "Children"), saving(round, line_for(bo, round, "Elm"), 2)]
    replies = simulate(only: [], () => tasks.map_index(2, i => [ann, bo][i].post_call(presses[i])))
    expect replies.count(reply => reply.status() < 300) == 1
    expected: List<Text> = if replies[0].status() < 300 {
      ["Oak out Ann", "Elm out Ann"]
    } else {
      ["Elm 2 Bo"]
    }

    expect counts_in(ann, round) == expected
  })
}

test "two people can put one area out of use at once, and it's all in one of their names" {
  play(() => {
    (_, ann, bo, round) = staffed_round()
    count(bo, round, "Elm", 2)
    call = saving_area(ann, round, "Children")
    simulate(only: [], () => { _ = tasks.map_index(2, i => [ann, bo][i].send(call)) })
    name = line_for(ann, round, "Oak").count?.counter else panic("not counted")
    expect counts_in(ann, round) == ["Oak out {name}", "Elm out {name}"]
  })
}

test "however the server stops, the whole area is saved or none of it is" {
  play(() => {
    (_, ann, bo, round) = staffed_round()
    for name in ["Elm", "Ash"] { count(bo, round, name, 2) }
    (call, retrying) =
      (saving_area(ann, round, "Children"), ann.with_header("idempotency-key", "a"))
    reply = simulate(() => retrying.post_call(call))
    all_saved: List<Text> = ["Oak out Ann", "Elm out Ann", "Ash 2 Bo"]
    found = counts_in(ann, round)
    expect found == all_saved
      or (reply.end is not :status(200) and found == ["Elm 2 Bo", "Ash 2 Bo"])
    retrying.send(call)
    expect counts_in(ann, round) == all_saved
  })
}
