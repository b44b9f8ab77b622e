import server/scenarios
import ./main { play }
import ./helpers/accounts { invited, signed_in }
import ./helpers/library { small_library, table_named }

with scenarios

test "two tables can't have names that differ only in their spaces" {
  play(() => {
    (manager, space) = (small_library(), each("  ", "\t", "\u{a0}"))
    manager.send(Server.tables.add("Big oak", 4, 2))
    twin: Text = "Big{space}oak 1"
    expect manager.send(Server.tables.add(twin, 4, 1)) fails e
      and e.message == "There's already a table called Big oak 1."
    change = Edit.of(Details { name: "Oak", seats: 6 }, Details { name: twin, seats: 6 })
    expect manager.send(Server.tables.update(table_named(manager, "Oak").id, change)) fails e
      and e.message == "There's already a table called Big oak 1."
    manager.send(Server.tables.add("Big{space}oak", 4, 2))
    expect manager.send(Server.tables.list()).last()?.name == "Big oak 4"
  })
}

test "a table moves ahead of another, or to the end" {
  play(() => {
    manager = signed_in("manager")
    manager.send(Server.tables.add("T", 4, 3))
    ids = manager.send(Server.tables.list()).map(it => it.id)
    manager.send(Server.tables.move(ids[2], ids[1]))
    expect manager.send(Server.tables.list()).map(it => it.name) == ["T 1", "T 3", "T 2"]
    manager.send(Server.tables.move(ids[0], none))
    expect manager.send(Server.tables.list()).map(it => it.name) == ["T 3", "T 2", "T 1"]
  })
}

test "a table isn't edited or removed from a screen that's behind, or by staff" {
  play(() => {
    (manager, (ann, _)) = (signed_in("manager"), invited("ann", :staff))
    manager.send(Server.tables.add("Bay", 4, 1))
    bay = table_named(manager, "Bay")
    change = Edit.of(Details { name: "Bay", seats: 4 }, Details { name: "Bay", seats: 6 })
    (editing, removing) = (Server.tables.update(bay.id, change), Server.tables.remove(Seen.of(bay)))
    expect ann.send(Server.tables.add("Nook", 2, 1)) fails e and e.kind is :forbidden
    expect ann.send(Server.tables.move(bay.id, none)) fails e and e.kind is :forbidden
    expect ann.send(editing) fails e and e.kind is :forbidden
    expect ann.send(removing) fails e and e.message == "Only a manager can do that."

    _ = manager.send(editing)
    expect manager.send(editing) fails e and e.code == "changed_elsewhere"
    expect manager.send(removing) fails e and e.code == "changed_elsewhere"
  })
}
