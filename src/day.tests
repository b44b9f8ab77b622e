import calls { Edit }
import server/scenarios { TestClient }
import ./main { play }
import ./rounds
import ./tables { Details }
import ./helpers/accounts { invited }
import ./helpers/counts { add_round, count, on_date }
import ./helpers/library { small_library, table_named }

with scenarios

fn day_of(client: TestClient, date: Str) -> Day {
  client.send(Server.day.rounds_on(on_date(date))) else panic("no time zone")
}

test "a round is charted when its last table is counted, and new furniture doesn't change it" {
  play(() => {
    (manager, (viewer, _)) = (small_library(), invited("vi"))
    round = manager.send(Server.rounds.start())
    for name in ["Window", "Oak", "Oak"] { count(manager, round, name, 1) }
    expect day_of(viewer, "2027-03-01").rounds == [HourRound { hour: 9, room: none }]

    count(manager, round, "Nook", 0)
    charted = day_of(viewer, "2027-03-01")
    expect charted.rounds[0].room is some(room) and room.seats() == 12 and room.people() == 2

    change = Edit.of(Details { name: "Oak", seats: 6 }, Details { name: "Elm", seats: 1 })
    _ = manager.send(Server.tables.update(table_named(manager, "Oak").id, change))
    manager.send(Server.tables.add("Sofa", 3, 1))
    expect day_of(viewer, "2027-03-01") == charted
  })
}

test "a day has its own rounds in order, and leads to the nearest days that have any" {
  play(() => {
    manager = small_library()
    for hour in [23, 0, 12] { add_round(manager, "2027-02-20", hour, []) }
    add_round(manager, "2027-02-21", 0, [])
    add_round(manager, "2027-02-10", 23, [])
    day = day_of(manager, "2027-02-20")
    expect day.rounds.map(round => round.hour) == [0, 12, 23]
    expect day.earlier == on_date("2027-02-10") and day.later == on_date("2027-02-21")
    expect day_of(manager, "2027-02-21").later == on_date("2027-03-01")
    expect day_of(manager, "9999-12-31").later is none
    expect day_of(manager, "0000-01-01").earlier is none
  })
}
