// A tab stays on its release across an upgrade, and ignores any field that it doesn't know. These
// make the calls that old pages make. slow/old_tab.sh tries a real one.
import server/scenarios
import ./main { play }
import ./rounds
import ./helpers/counts { add_round, out_of_use, put_out_of_use }
import ./helpers/library { move_to_area, small_library }

with scenarios

// A page from before areas would read out of use as empty, so these names are never used again. The
// saves went too, since a screen that can't be refreshed would show a saved table as uncounted.
const retired: List<Text> = [
  "day/on", "patterns/over", "counting/sheet", "counting/save", "counting/put_area_out_of_use",
]

test "a tab that calls a retired export is told to reload" {
  play(() => {
    manager = small_library()
    for name in retired {
      expect manager.post("/_calls/{name}", `{}`).text_at("kind") == "out_of_date"
    }
  })
}

// Every query about tables or rounds, with the fields that its first page knew. List a later field
// only if that page is still right when it ignores it. Otherwise retire the export's name.
const queries: List<(Text, Text, Text)> = [
  (
    "day/rounds_on",
    `{"wanted":"2027-02-27"}`,
    "date today earlier later rounds hour room tables id name seats tally people belongings is_out_of_use area_id areas all on_show",
  ),
  (
    "counting/sheet_for",
    `{"round_id":"ROUND"}`,
    "id slot date hour lines table name seats area_id count tally people belongings is_out_of_use counter at areas closes_at is_open is_from_paper may_count may_delete",
  ),
  (
    "patterns/over_weeks",
    `{"weeks":1,"family":4,"needs_own_table":false}`,
    "weeks family choice ids areas all on_show shut_out rounds found cleared left_out hours hour seats empty_seats twos threes fours week weekday tables id name with_one_person with_belongings wholly_free out_of_use",
  ),
  ("tables/list", `{}`, "id name seats area_id"),  // A page without areas just doesn't show them.
  ("areas/list", `{}`, "id name"),
  ("rounds/desk", `{}`, "slot date hour rounds id tables counted counters is_open"),
  (
    "rounds/history",
    `{"query":{"search":"","filter":"","sort":"","page":1,"page_size":25}}`,
    "rows id slot date hour tables counted counters is_open total query search filter sort page page_size",
  ),
]

fn field_names(json: Str) -> List<Text> {
  pieces = json.split_text(`":`).list()
  pieces[..pieces.size - 1].filter_map(piece => piece.cut_last('"').1.map(name => Text(name)))
}

test "no page is sent a field that it would misread" {
  play(() => {
    manager = small_library()
    move_to_area(manager, "Oak", "Attic")
    for date in ["2027-02-26", "2027-02-27"] {
      add_round(manager, date, 9, [out_of_use, (1, 2), (0, 0)])
    }

    round = manager.send(Server.rounds.start())
    put_out_of_use(manager, round, "Oak")
    (query, arguments, known) = each(queries)
    reply = manager.post("/_calls/{query}", arguments.replace("ROUND", round))
    expect reply.status() == 200 and field_names(reply.body).has("id")
    expect field_names(reply.body).filter(name => not known.words().list().has(name)) == []
  })
}
