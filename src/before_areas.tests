// A scene on a library that was saved before there were areas, or tables that are out of use.
import test_tabs { css }
import server/private_rows { Private }
import server/rules
import server/saved_state
import server/scenarios
import server/store
import ../share/hours { Slot }
import ./main { play_after }
import ./rounds
import ./spreadsheet
import ./state { Signature, store_options }
import ./helpers/accounts { signed_in }
import ./helpers/charts { bars, choose }
import ./helpers/counts { count, on_date }
import ./helpers/library { move_to_area }

with scenarios, test_tabs

data OldListedTable { name: Text, seats: Int, position: Int }
data OldTable { id: Text, name: Text, seats: Int }

data OldRound {
  slot: Slot,
  started_at: Moment,
  tables: List<OldTable>,
  is_from_paper: Bool = false,
}

data OldTally { people: Int = 0, belongings: Int = 0 }
data OldCount { id: Text, replaces: Text?, tally: OldTally, signature: Private<Signature> }

type OldState {
  tables: store.Table<Text, OldListedTable> = store.Table(),
  zone_name: Text? = none,
  rounds: store.Table<Text, OldRound> = store.Table(),
  counts: store.Table<(Text, Text), OldCount> = store.Table(),
}

OldState is store.Tables

OldState is saved_state.Stored {
  keeps_members = true
  keeps_jobs = true

  fn rules(_before: OldState, _after: OldState, edit _tx: saved_state.Tx) {}
}

const old_database = saved_state.Database<OldState>.new()

// At 8 AM, the Oak had 3 empty seats and the Elm had 2, or 4 once it's cleared.
fn save_old() {
  with saved_state.Store = old_database.open(store_options) {
    old_database.change(rules.no_caller(), (db, tx) => {
      db.zone_name = "UTC"
      var tables = List<OldTable>()
      for position, (name, seats, people, belongings) in [("Oak", 4, 1, 0), ("Elm", 6, 2, 2)] {
        tables.push(OldTable { id: name, name, seats })
        db.tables.put(name, OldListedTable { name, seats, position })
        signature = Private("staff", Signature { counter_id: "gone", at: tx.now })
        tally = OldTally { people, belongings }
        db.counts.put(("0", name), OldCount { id: tx.new_id(), replaces: none, tally, signature })
      }

      slot = Slot { date: on_date("2027-03-01"), hour: 8 }
      db.rounds.put("0", OldRound { slot, started_at: tx.now - 1h, tables })
    })

    old_database.close()
  }
}

test "old rounds have the same figures, and stay under No area once their tables have one" {
  play_after(
    () => save_old() catch e { panic("{e}") },
    () => {
      manager = signed_in("manager")
      expect manager.send(Server.spreadsheet.of_rounds(1, false)).lines()[1..]
        == ["2027-03-01,8,10,3,2,yes,5,2,1,0,7,3,2,1,Whole library,0"]
      for name in ["Oak", "Elm"] { move_to_area(manager, name, "Children") }
      tab = manager.open_tab("/patterns")
      for screen in ["Patterns", "By day"] {
        tab.click(screen)
        expect tab.texts(css(".bar")) == ["5", "2", "1", "0"]
        expect tab.count(css(".area-picker, h3")) == 0
      }

      round = manager.send(Server.rounds.start())
      for name in ["Oak", "Elm"] { count(manager, round, name, 0) }
      tab.reload()
      (area, empty_seats) = each(("No area", "5"), ("Children", "10"))
      choose(tab, area)
      expect bars(tab, "empty") == empty_seats
    },
  )
}
