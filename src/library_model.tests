// Takes generated steps on both the server and a plain model, and compares all their figures. The
// model shares no arithmetic with the server. It sees what the proofs don't, such as the text of
// the CSV file, or a round that's charted twice.
import calls { Edit, Seen }
import server/scenarios { TestClient, kill, start }
import ../share/furniture { Seats }
import ../share/seating { PartySize }
import ./counting { count }
import ./day
import ./main { play }
import ./patterns
import ./rounds
import ./rounds { on_date, small_library }
import ./spreadsheet
import ./tables { Details, table_named }

with scenarios

// These are in order. The first is just too old for this week, and the last is this hour.
const slots: List<(Text, Int)> = [
  ("2027-02-22", 23), ("2027-02-23", 0), ("2027-02-28", 9), ("2027-03-01", 0), ("2027-03-01", 9),
]

type SlotIndex = Int where 0 <= it < 5

type Step =
  | count_one(slot: SlotIndex, which: u8, people: u8, belongings: u8)
  | count_all(slot: SlotIndex, people: u8, belongings: u8)
  | delete_round(slot: SlotIndex)
  | add_table(seats: Seats)
  | change_table(which: u8, seats: Seats)
  | remove_table(which: u8)
  | crash

type Steps = List<Step> where it.size <= 12

data ModelTable {
  name: Text,
  seats: Int,
  people: Int = 0,
  belongings: Int = 0,
  is_counted: Bool = false,
}

data ModelRound { id: Text, tables: List<ModelTable> }
data Model { listed: List<ModelTable>, rounds: Map<Int, ModelRound> = Map() }

// Adds the round first, if it isn't there. The numbers are cut down to fit the table.
fn Model.count_table(
  edit self,
  manager: TestClient,
  slot: Int,
  which: Int,
  people: Int,
  belongings: Int,
) {
  if not @rounds.has(slot) {
    id = manager.send(Server.rounds.add_earlier(on_date(slots[slot].0), slots[slot].1))
    @rounds[slot] = ModelRound { id, tables: @listed }
  }

  edit round = @rounds[slot]
  edit counted = round.tables[which % round.tables.size]
  counted.people = people % (counted.seats + 1)
  counted.belongings = belongings % (counted.seats - counted.people + 1)
  counted.is_counted = true
  count(manager, round.id, counted.name, counted.people, counted.belongings)
}

fn Model.apply(edit self, manager: TestClient, step: Step, new_name: Text) {
  match step {
    :count_one(slot, which, people, belongings) =>
      @count_table(manager, slot, which, people, belongings)
    :count_all(slot, people, belongings) => {
      size = @rounds.get(slot)?.tables.size else @listed.size
      for which in 0..size { @count_table(manager, slot, which, people, belongings) }
    }
    :delete_round(slot) => if @rounds.swap_remove(slot) is some(round) {
      lines = manager.send(Server.counting.sheet(round.id)).lines
      manager.send(Server.rounds.delete(round.id, Seen.of(lines.map(line => line.count?.id))))
    }
    :add_table(seats) => {
      manager.send(Server.tables.add(new_name, seats, 1))
      @listed.push(ModelTable { name: new_name, seats })
    }
    :change_table(which, seats) => {
      edit listed = @listed[Int(which) % @listed.size]
      saved = table_named(manager, listed.name)
      was = Details { name: saved.name, seats: saved.seats }
      _ = manager.send(Server.tables.update(saved.id, Edit.of(was, Details {
        name: new_name,
        seats,
      })))

      listed = ModelTable { name: new_name, seats }
    }
    :remove_table(which) => if @listed.size > 1 {
      removed = @listed.remove(Int(which) % @listed.size)
      manager.send(Server.tables.remove(Seen.of(table_named(manager, removed.name))))
    }
    :crash => {
      kill()
      start([])
    }
  }
}

// The empty seats, and then the parties of two, three and four.
fn figures_of(round: ModelRound, is_cleared: Bool, needs_own_table: Bool) -> List<Int> {
  var numbers = List.filled(4, 0)
  for counted in round.tables {
    empty = counted.seats - counted.people - if is_cleared { 0 } else { counted.belongings }
    numbers[0] += empty
    if needs_own_table and empty < counted.seats { continue }
    for size in 2..=4 {
      numbers[size - 1] += if needs_own_table { min(empty / size, 1) } else { empty / size }
    }
  }

  numbers
}

fn Model.compare(self, client: TestClient, family: PartySize, needs_own_table: Bool) {
  var rows = List<Text>(), shut_out = (0, 0), today = List<(Int, Bool)>()
  for at, slot in slots {
    round = @rounds.get(at) else continue
    is_finished = round.tables.all(it => it.is_counted)
    if slot.0 == "2027-03-01" { today.push((slot.1, is_finished)) }
    if at == 0 or not is_finished { continue }

    totals = [
      round.tables.sum(it => it.seats),
      round.tables.sum(it => it.people),
      round.tables.sum(it => it.belongings),
    ]
    found = figures_of(round, false, needs_own_table)
    cleared = figures_of(round, true, needs_own_table)
    shared = if needs_own_table { "no" } else { "yes" }
    rows.push("{slot.0},{slot.1},{cells(totals)},{shared},{cells(found + cleared)},Whole library,0")
    if found[family - 1] == 0 { shut_out.0 += 1 }
    if cleared[family - 1] == 0 { shut_out.1 += 1 }
  }

  sheet = client.send(Server.spreadsheet.of_rounds(1, needs_own_table))
  expect sheet.lines()[1..].map(row => Text(row)) == rows
  shown = client.send(Server.patterns.over(1, family, needs_own_table)).shut_out
  expect shown.rounds == rows.size and (shown.found, shown.cleared) == shut_out
  charted = client.send(Server.day.on(none)) else panic("no time zone")
  expect charted.rounds.map(it => (Int(it.hour), it.room is not none)) == today
}

fn cells(numbers: [Int]) -> Text { numbers.map(number => "{number}").join(",") }

test "the figures agree with a plain model, through corrections, new furniture and crashes" (
  steps: Steps,
  family: PartySize,
  needs_own_table: Bool,
) {
  set_time_limit(2m)
  play(() => {
    manager = small_library()
    listed =
      manager.send(Server.tables.list()).map(it => ModelTable { name: it.name, seats: it.seats })
    var model = Model { listed }
    for number, step in steps {
      model.apply(manager, step, "Table {number}")
      model.compare(manager, family, needs_own_table)
    }
  })
}
