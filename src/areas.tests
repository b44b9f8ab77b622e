import calls { Seen }
import tasks
import server/scenarios { TestClient }
import ./main { play }
import ./tables { Details }
import ./helpers/accounts { invited, signed_in }
import ./helpers/library { area_id, library_with_areas, move_to_area, renaming, table_named }

with scenarios

fn area_names(manager: TestClient) -> List<Text> {
  manager.send(Server.areas.list()).map(it => it.name)
}

test "a name means its area whatever the capitals or spaces, even when that has no tables" {
  play(() => {
    (manager, longest) = (library_with_areas(), "é".repeat(19) + " " + "w".repeat(20))
    move_to_area(manager, "Fir", " {longest.replace(" ", "  ")} ")
    move_to_area(manager, "Fir", "\u{a0}")
    expect table_named(manager, "Fir").area_id is none
    move_to_area(manager, "Oak", "E\u{301}".repeat(19) + "\t" + "W".repeat(20))
    expect table_named(manager, "Oak").area_id == area_id(manager, longest)

    expect move_to_area(manager, "Oak", longest + "w") fails e
      and e.message == "Enter an area's name of up to 40 characters."
    expect manager.send(Server.tables.add("Oak", 4, 1, "Attic")) fails _
    expect area_names(manager) == ["Children", longest, "Silent"]
  })
}

test "a table and its new area are saved without extra spaces, and with their own capitals" {
  play(() => {
    manager = library_with_areas()
    manager.send(Server.tables.add("  Big   Oak ", 4, 1, " big   OAK "))
    expect table_named(manager, "Big Oak").area_id == area_id(manager, "big OAK")
  })
}

test "a screen that's behind doesn't move a table back, or remove one that has moved" {
  play(() => {
    manager = library_with_areas()
    (oak, was) = (table_named(manager, "Oak"), Details { name: "Oak", seats: 4, area: "Children" })
    move_to_area(manager, "Oak", "Silent")
    expect manager.send(Server.tables.update(oak.id, Edit.of(was, Details {
      ..was,
      seats: 5,
    }))) fails e and e.code == "changed_elsewhere"

    expect manager.send(Server.tables.remove(Seen.of(oak))) fails e
      and e.code == "changed_elsewhere"
  })
}

test "managers who name a new area at the same time get the same one" {
  play(() => {
    managers = [signed_in("manager"), invited("dee", :manager).0]
    simulate(only: [], () => {
      _ = tasks.map_index(
        2,
        i => managers[i].send(Server.tables.add("T{i}", 4, 1, ["Café", "CAFÉ"][i])),
      )
      expect area_names(managers[0]).size == 1
      expect table_named(managers[0], "T0").area_id == table_named(managers[0], "T1").area_id
    })
  })
}

test "an area isn't renamed by staff, or from a screen that's behind" {
  play(() => {
    (manager, (ann, _)) = (library_with_areas(), invited("ann", :staff))
    call = renaming(manager, "Children", "Kids")
    expect ann.send(call) fails e and e.kind is :forbidden
    expect ann.send(Server.tables.add("Pine", 4, 1, "Café")) fails e and e.kind is :forbidden
    _ = manager.send(renaming(manager, "Children", "Juniors"))
    expect manager.send(call) fails e and e.code == "changed_elsewhere"
    expect area_names(manager) == ["Juniors", "Silent"]
  })
}

test "of two areas that are given one name at the same time, one gets it" {
  play(() => {
    managers = [library_with_areas(), invited("dee", :manager).0]
    sent = [renaming(managers[0], "Children", "Kids"), renaming(managers[0], "Silent", "Kids")]
    simulate(only: [], () => {
      replies = tasks.map_index(2, i => managers[i].post_call(sent[i]))
      expect replies.count(reply => reply.contains("There's already an area called Kids.")) == 1
      expect area_names(managers[0]).count(name => name == "Kids") == 1
    })
  })
}
