import test_tabs
import server/scenarios { anonymous }
import ./account { signed_in }
import ./main { play }

test "a new library has no tables, and a visitor can't ask" with scenarios, test_tabs {
  play(() => {
    expect signed_in("manager").open_tab("/").is_visible("No tables yet.")
    expect anonymous().send(Server.tables.list()) fails e and e.kind is :signed_out
  })
}
