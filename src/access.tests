import calls { Edit, Seen }
import server/access_test { Customer }
import server/scenarios { TestClient, anonymous }
import server/two_worlds
import ../share/seating { Tally }
import ./areas
import ./counting
import ./main { play }
import ./people
import ./rounds
import ./tables { Details }
import ./time_zone
import ./helpers/accounts { invited, signed_in }
import ./helpers/counts { count, delete_round, on_date, saving, saving_area }
import ./helpers/library { renaming, small_library, table_named }

with scenarios

// This finds each export by itself, and fails if someone can use one that their role rules out.
// Everyone works on the same library, so there are no customers to keep apart.
test "each role is refused every route that isn't listed for it" {
  set_time_limit(5m)
  access_test.run(play_in_library, set_up_users, [:shared("/*")])
}

// These list what a role may use, so that a route that's added later starts out refused.
const for_visitors = "/_calls/account/sign_in /_calls/reset/* /_calls/session /_calls/sign_out"

const for_charts = "/_calls/day/rounds_on /_calls/patterns/over_weeks /_calls/spreadsheet/*"
const for_viewers = "{for_visitors} /_calls/account/* {for_charts}"

const for_staff = """
  {for_viewers} /_calls/counting/* /_calls/rounds/desk /_calls/rounds/history /_calls/rounds/start
  """

fn play_in_library(scene: fn()) {
  play(() => {
    _ = small_library()
    scene()
  })
}

// This is called twice on one server. It also makes the calls that the test can't make up.
fn set_up_users(name: Str) -> Customer {
  manager = signed_in("manager")
  (leaver, leaver_id) = invited("left-{name}", :manager)
  manager.send(Server.people.set_disabled(leaver_id, true))
  signed_out = invited("old-{name}", :manager).0
  expect signed_out.post("/_calls/sign_out", "").status() == 204
  (viewer, clerk) = (invited(name).0, invited("clerk-{name}", :staff).0)
  round = clerk.send(Server.rounds.start())
  clerk.send(saving(round, clerk.send(Server.counting.sheet_for(round)).lines[0], 1))
  oak = Details { name: "Oak", seats: 6 }
  _ = manager.send(Server.tables.update(table_named(manager, "Oak").id, Edit.of(oak, oak)))
  manager.send(Server.tables.add("Desk", 2, 1, "Attic"))
  manager.send(Server.tables.remove(Seen.of(table_named(manager, "Desk"))))
  _ = manager.send(renaming(manager, "Attic", "Loft {name}"))
  spare = manager.send(Server.rounds.add_earlier(on_date("2027-02-01"), 9))
  manager.send(saving_area(manager, spare, "No area"))
  delete_round(manager, spare)
  Customer {
    people: [manager, copy clerk, copy viewer],
    refused: [
      (leaver, "/_calls/* except {for_visitors}"),
      (signed_out, "/_calls/* except {for_visitors}"),
      (viewer, "/_calls/* except {for_viewers}"),
      (clerk, "/_calls/* except {for_staff}"),
    ],
  }
}

// This plays a scene twice, changing only a secret, and fails if any route then sends an outsider
// something different.
test "only a manager can tell what someone's email address is" {
  set_time_limit(5m)
  two_worlds.run(play, worlds => {
    (manager, (bo, _)) = (small_library(), invited("bo", :staff))
    _ = worlds.secretly_either(
      owner: manager,
      outsiders: [copy bo, anonymous()],
      () => manager.post_call(Server.people.invite("Ann", "ann@example.com", :viewer)),
      () => manager.post_call(Server.people.invite("Ann", "amy@example.com", :viewer)),
    )
    try_awkward_calls(bo)
  })
}

test "a viewer can't tell who counted a table, or who said that it was out of use" {
  set_time_limit(5m)
  tally = each(Tally { people: 2 }, Tally { is_out_of_use: true })
  two_worlds.run(play, worlds => {
    (manager, (ann, _), (viewer, _)) = (small_library(), invited("ann", :staff), invited("vi"))
    round = manager.send(Server.rounds.start())
    for name in ["Window", "Nook"] { count(manager, round, name, 1) }
    call = Server.counting.save_count(round, table_named(manager, "Oak").id, Seen.of(none), tally)
    _ = worlds.secretly_either(
      owner: manager,
      outsiders: [copy viewer, anonymous()],
      () => manager.post_call(call),
      () => ann.post_call(call),
    )
    try_awkward_calls(viewer)
  })
}

// two_worlds can't make up arguments that fit these.
fn try_awkward_calls(outsider: TestClient) {
  details = Details { name: "Bay", seats: 4 }
  _ = outsider.post_call(Server.tables.update("bay", Edit.of(details, details)))
  _ = outsider.post_call(Server.counting.save_count("round", "bay", Seen.of(none), Tally {}))
  _ = outsider.post_call(Server.areas.rename("kids", Edit.of(Text("Kids"), Text("Teens"))))
  _ = outsider.post_call(Server.time_zone.choose(Edit.of(none, some(Text("UTC")))))
}
