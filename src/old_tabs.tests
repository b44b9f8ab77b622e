// A tab stays on its release across an upgrade, and ignores any field that it doesn't know. These
// make the calls that old pages make. slow/old_tab.sh tries a real one.
import server/scenarios
import ./counting { count, put_out_of_use }
import ./main { play }
import ./rounds
import ./rounds { small_library }

with scenarios

test "a tab from before areas, which would read out of use as empty, is told to reload" {
  play(() => {
    manager = small_library()
    round = manager.send(Server.rounds.start())
    for name in ["Window", "Oak"] { put_out_of_use(manager, round, name) }
    count(manager, round, "Nook", 1)
    (query, arguments) = each(
      (Text("day/on?stet-names=3a3779.6a2707.7b3c11.919033.b7ac7a.cb0b6a"), Text(`{}`)),
      ("counting/sheet?stet-names=456239.7b3c11.b7ac7a.cb0b6a", "\{\"round_id\":\"{round}\"}"),
    )
    expect manager.post("/_calls/{query}", arguments).contains("Please reload it.")
  })
}
