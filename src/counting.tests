import tasks
import server/scenarios { anonymous, kill, move_clock, start, wait }
import ./main { play }
import ./rounds
import ./tables
import ./helpers/accounts { invited }
import ./helpers/counts { count, line_for, put_out_of_use, saving }
import ./helpers/library { small_library, table_named }

with scenarios

test "of three people who count a table at once, one is saved and the others are told" {
  play(() => {
    staff = [small_library(), invited("ann", :staff).0, invited("bo", :staff).0]
    round = staff[0].send(Server.rounds.start())
    oak = line_for(staff[0], round, "Oak")
    simulate(only: [], () => {
      replies = tasks.map_index(staff.size, i => staff[i].post_call(saving(round, oak, i)))
      winner = replies.find_where(reply => reply.status() < 300)
      expect replies.count(reply => reply.contains("Someone has just counted this table.")) == 2
      expect line_for(staff[0], round, "Oak").count?.tally.people == winner
    })
  })
}

test "a count that was changed and changed back still has to be seen again" {
  play(() => {
    (manager, (ann, _)) = (small_library(), invited("ann", :staff))
    round = ann.send(Server.rounds.start())
    count(ann, round, "Oak", 1)
    late = saving(round, line_for(manager, round, "Oak"), 5)
    count(ann, round, "Oak", 2)
    count(ann, round, "Oak", 1)
    expect manager.send(late) fails e and e.code == "changed_elsewhere"
    count(manager, round, "Oak", 5)
    expect line_for(ann, round, "Oak").count?.counter == "Manager"
  })
}

test "a correction stops an older screen's save, even after a restart with the clock set back" {
  play(() => {
    manager = small_library()
    wait(30m)
    round = manager.send(Server.rounds.start())
    count(manager, round, "Oak", 1)
    late = saving(round, line_for(manager, round, "Oak"), 5)
    kill()
    move_clock(-20m)
    start([])
    count(manager, round, "Oak", 1)
    expect manager.send(late) fails e and e.code == "changed_elsewhere"
  })
}

test "a count can fill its table, but no more" {
  play(() => {
    manager = small_library()
    round = manager.send(Server.rounds.start())
    expect count(manager, round, "Window", 3, 2) fails e
      and e.message == "That table only has 4 seats."
    count(manager, round, "Window", 3, 1)
  })
}

test "a table that's out of use can't have numbers too" {
  play(() => {
    manager = small_library()
    round = manager.send(Server.rounds.start())
    oak = line_for(manager, round, "Oak").table.id
    for (people, is_saved) in [(1, false), (0, true)] {
      tally = "\{\"people\":{people},\"belongings\":0,\"is_out_of_use\":true}"
      body = "\{\"round_id\":\"{round}\",\"table_id\":\"{oak}\",\"seen\":null,\"tally\":{tally}}"
      _ = manager.post("/_calls/counting/save_count", body)
      expect (line_for(manager, round, "Oak").count is not none) == is_saved
    }
  })
}

test "a round keeps the tables that it began with" {
  play(() => {
    manager = small_library()
    round = manager.send(Server.rounds.start())
    manager.send(Server.tables.remove(Seen.of(table_named(manager, "Oak"))))
    manager.send(Server.tables.add("Sofa", 3, 1))
    expect manager.send(Server.counting.sheet_for(round)).lines.map(it => it.table.name)
      == ["Window", "Oak", "Nook"]
    count(manager, round, "Oak", 6)
    sofa = Line { table: table_named(manager, "Sofa"), count: none }
    expect manager.send(saving(round, sofa, 1)) fails e
      and e.message == "That table isn't in this round."
  })
}

test "a round closes to staff after an hour, but not to a manager" {
  play(() => {
    (manager, (ann, _)) = (small_library(), invited("ann", :staff))
    round = ann.send(Server.rounds.start())
    wait(59m)
    count(ann, round, "Oak", 1)
    wait(1m)
    expect count(ann, round, "Nook", 1) fails e and e.message.starts_with("This round has closed.")
    expect put_out_of_use(ann, round, "Nook") fails e and e.kind is :forbidden
    count(manager, round, "Nook", 1)
  })
}

test "a viewer or a visitor can't open a round or count in it" {
  play(() => {
    (manager, (viewer, _)) = (small_library(), invited("vi"))
    round = manager.send(Server.rounds.start())
    call = saving(round, line_for(manager, round, "Oak"), 1)
    expect viewer.send(Server.rounds.start()) fails e and e.kind is :forbidden
    expect viewer.send(Server.counting.sheet_for(round)) fails e and e.kind is :forbidden
    expect viewer.send(call) fails e and e.kind is :forbidden
    expect anonymous().send(call) fails e and e.kind is :signed_out
  })
}

test "a save that's sent again after a crash doesn't undo the correction that followed it" {
  play(() => {
    (manager, (ann, _)) = (small_library(), invited("ann", :staff))
    round = ann.send(Server.rounds.start())
    call = saving(round, line_for(ann, round, "Oak"), 1)
    retrying = ann.with_header("idempotency-key", "first-count")
    _ = simulate(() => retrying.post_call(call))
    retrying.send(call)
    count(manager, round, "Oak", 2, 3)
    kill()
    start([])
    retrying.send(call)
    expect line_for(ann, round, "Oak").count?.tally == Tally { people: 2, belongings: 3 }
  })
}
