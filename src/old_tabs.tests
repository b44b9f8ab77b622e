// A tab stays on its release across an upgrade, and ignores any field that it doesn't know. These
// make the calls that old pages make. slow/old_tab.sh tries a real one.
import server/scenarios
import ./areas { move_to_area }
import ./counting { count, put_out_of_use }
import ./day { add_round, out_of_use }
import ./main { play }
import ./rounds
import ./rounds { small_library }

with scenarios

test "a tab from before areas, which would read out of use as empty, is told to reload" {
  play(() => {
    manager = small_library()
    round = manager.send(Server.rounds.start())
    for name in ["Window", "Oak"] { put_out_of_use(manager, round, name) }
    count(manager, round, "Nook", 1)
    (query, arguments) = each(
      (Text("day/on?stet-names=3a3779.6a2707.7b3c11.919033.b7ac7a.cb0b6a"), Text(`{}`)),
      ("counting/sheet?stet-names=456239.7b3c11.b7ac7a.cb0b6a", "\{\"round_id\":\"{round}\"}"),
    )
    expect manager.post("/_calls/{query}", arguments).contains("Please reload it.")
  })
}

// Every query about tables or rounds that a release has had, with the fields that its first page
// knew. List a later field only if that page is still right when it ignores it. Otherwise give the
// export a new name, and a new row.
const queries: List<(Text, Text, Text)> = [
  (
    "day/on",
    `{"wanted":"2027-02-27"}`,
    "date today earlier later rounds hour room tables id name seats tally people belongings",
  ),
  (
    "counting/sheet",
    `{"round_id":"ROUND"}`,
    "id slot date hour lines table name seats count tally people belongings counter at closes_at is_open is_from_paper may_count may_delete",
  ),
  (
    "patterns/over",
    `{"weeks":1,"family":4,"needs_own_table":false}`,
    "weeks family shut_out rounds found cleared hours hour seats empty_seats twos threes fours week weekday tables id name with_one_person with_belongings wholly_free",
  ),
  ("tables/list", `{}`, "id name seats area_id"),  // A page without areas just doesn't show them.
  ("rounds/desk", `{}`, "slot date hour rounds id tables counted counters is_open"),
  (
    "rounds/history",
    `{"query":{"search":"","filter":"","sort":"","page":1,"page_size":25}}`,
    "rows id slot date hour tables counted counters is_open total query search filter sort page page_size",
  ),
]

fn field_names(json: Str) -> List<Text> {
  pieces = json.split_text(`":`).list()
  pieces[..pieces.size - 1].filter_map(piece => piece.cut_last('"').1.map(name => Text(name)))
}

test "no page is sent a field that it would misread, unless it's told to reload instead" {
  play(() => {
    manager = small_library()
    move_to_area(manager, "Oak", "Attic")
    for date in ["2027-02-26", "2027-02-27"] {
      add_round(manager, date, 9, [out_of_use, (1, 2), (0, 0)])
    }

    round = manager.send(Server.rounds.start())
    put_out_of_use(manager, round, "Oak")
    (query, arguments, known) = each(queries)
    reply = manager.post("/_calls/{query}", arguments.replace("ROUND", round))
    if reply.contains("Please reload it.") { return }
    expect reply.status() == 200 and field_names(reply.body).has("id")
    expect field_names(reply.body).filter(name => not known.words().list().has(name)) == []
  })
}
