// Takes generated steps on both the server and a plain model, and compares all their figures. The
// model shares no arithmetic with the server. It sees what the proofs don't, such as the text of
// the CSV file, or a round that's charted twice.
import calls { Edit, Seen }
import csv
import server/scenarios { TestClient, kill, start }
import ../share/choices { Choice }
import ../share/furniture { Seats }
import ../share/seating { PartySize }
import ./day
import ./main { play }
import ./patterns
import ./rounds
import ./spreadsheet
import ./tables { Details }
import ./helpers/counts { count, delete_round, on_date, put_out_of_use, saving_area }
import ./helpers/library { area_id, move_to_area, renaming, small_library, table_named }

with scenarios

// These are in order. The first is just too old for this week, and the last is this hour.
const slots: List<(Text, Int)> = [
  ("2027-02-22", 23), ("2027-02-23", 0), ("2027-02-28", 9), ("2027-03-01", 0), ("2027-03-01", 9),
]

type SlotIndex = Int where 0 <= it < 5
type AreaIndex = Int where 0 <= it < 3  // The first is "No area".

type Step =
  | count_one(slot: SlotIndex, which: u8, people: u8, belongings: u8)
  | count_all(slot: SlotIndex, people: u8, belongings: u8)
  | rope_off(slot: SlotIndex, which: u8)
  | rope_off_area(slot: SlotIndex, which: u8)
  | delete_round(slot: SlotIndex)
  | add_table(seats: Seats)
  | change_table(which: u8, seats: Seats)
  | remove_table(which: u8)
  | move_table(which: u8, area: AreaIndex)
  | rename_area(is_last: Bool)
  | crash

type Steps = List<Step> where it.size <= 12

data ModelTable {
  name: Text,
  seats: Int,
  area: AreaIndex = 0,
  people: Int = 0,
  belongings: Int = 0,
  is_counted: Bool = false,
  is_out_of_use: Bool = false,
}

data ModelRound { id: Text, tables: List<ModelTable> }

data Model {
  listed: List<ModelTable>,
  area_names: List<Text>,
  rounds: Map<Int, ModelRound> = Map(),
}

fn Model.add_if_missing(edit self, manager: TestClient, slot: Int) {
  if @rounds.has(slot) { return }
  id = manager.send(Server.rounds.add_earlier(on_date(slots[slot].0), slots[slot].1))
  @rounds[slot] = ModelRound { id, tables: @listed }
}

// Adds the round first, if it isn't there. The numbers are cut down to fit the table.
fn Model.count_table(
  edit self,
  manager: TestClient,
  slot: Int,
  which: Int,
  people: Int,
  belongings: Int,
  is_out_of_use: Bool = false,
) {
  @add_if_missing(manager, slot)
  edit round = @rounds[slot]
  edit counted = round.tables[which % round.tables.size]
  counted.people = people % (counted.seats + 1)
  counted.belongings = belongings % (counted.seats - counted.people + 1)
  (counted.is_counted, counted.is_out_of_use) = (true, is_out_of_use)
  if is_out_of_use {
    put_out_of_use(manager, round.id, counted.name)
  } else {
    count(manager, round.id, counted.name, counted.people, counted.belongings)
  }
}

fn Model.typed_area(self, area: AreaIndex) -> Text {
  if area == 0 { "" } else { @area_names[area] }
}

fn Model.apply(edit self, manager: TestClient, step: Step, new_name: Text) {
  match step {
    :count_one(slot, which, people, belongings) =>
      @count_table(manager, slot, which, people, belongings)
    :count_all(slot, people, belongings) => {
      size = @rounds.get(slot)?.tables.size else @listed.size
      for which in 0..size { @count_table(manager, slot, which, people, belongings) }
    }
    :rope_off(slot, which) => {
      size = @rounds.get(slot)?.tables.size else @listed.size
      for at in 0..size {  // The others are counted too, or few such rounds would be finished.
        if @rounds.get(slot)?.tables[at].is_counted != true {
          @count_table(manager, slot, at, 1, 0)
        }
      }

      @count_table(manager, slot, which, 0, 0, is_out_of_use: true)
    }
    :rope_off_area(slot, which) => {
      @add_if_missing(manager, slot)
      size = @rounds[slot].tables.size
      area = copy @rounds[slot].tables[Int(which) % size].area
      for at in 0..size {  // The other areas are counted first, so that this finishes the round.
        if @rounds[slot].tables[at].area != area and not @rounds[slot].tables[at].is_counted {
          @count_table(manager, slot, at, 1, 0)
        }
      }

      manager.send(saving_area(manager, @rounds[slot].id, @area_names[area]))
      for edit it in @rounds[slot].tables {
        if it.area != area { continue }
        (it.people, it.belongings, it.is_counted, it.is_out_of_use) = (0, 0, true, true)
      }
    }
    :delete_round(slot) => if @rounds.swap_remove(slot) is some(round) {
      delete_round(manager, round.id)
    }
    :add_table(seats) => {
      manager.send(Server.tables.add(new_name, seats, 1))
      @listed.push(ModelTable { name: new_name, seats })
    }
    :change_table(which, seats) => {
      area = @typed_area(@listed[Int(which) % @listed.size].area)
      edit listed = @listed[Int(which) % @listed.size]
      saved = table_named(manager, listed.name)
      was = Details { name: saved.name, seats: saved.seats, area }
      _ = manager.send(Server.tables.update(saved.id, Edit.of(was, Details {
        name: new_name,
        seats,
        area,
      })))

      listed = ModelTable { name: new_name, seats, area: listed.area }
    }
    :remove_table(which) => if @listed.size > 1 {
      removed = @listed.remove(Int(which) % @listed.size)
      manager.send(Server.tables.remove(Seen.of(table_named(manager, removed.name))))
    }
    :move_table(which, area) => {
      at = Int(which) % @listed.size
      move_to_area(manager, @listed[at].name, " {@typed_area(area).upper_ascii()}")
      @listed[at].area = area
    }
    :rename_area(is_last) => {
      area = if is_last { 2 } else { 1 }
      _ = manager.send(renaming(manager, @area_names[area], new_name))
      @area_names[area] = new_name
    }
    :crash => {
      kill()
      start([])
    }
  }
}

// The empty seats, and then the parties of two, three and four.
fn figures_of(round: ModelRound, is_cleared: Bool, needs_own_table: Bool) -> List<Int> {
  var numbers = List.filled(4, 0)
  for counted in round.tables {
    empty = counted.seats - counted.people - if is_cleared { 0 } else { counted.belongings }
    numbers[0] += empty
    if needs_own_table and empty < counted.seats { continue }
    for size in 2..=4 {
      numbers[size - 1] += if needs_own_table { min(empty / size, 1) } else { empty / size }
    }
  }

  numbers
}

// With no area chosen, it's the whole library.
fn Model.compare(
  self,
  client: TestClient,
  family: PartySize,
  needs_own_table: Bool,
  chosen: Set<AreaIndex>,
) {
  var rows = List<Text>(), shut_out = (0, 0), today = List<(Int, Bool)>(), uses = (0, 0)
  var names = List<Text>(), choice = Choice {}, left_out = 0
  for area in chosen {
    names.push(@area_names[area])
    choice.ids.add(if area == 0 { none } else { some(area_id(client, @area_names[area])) })
  }

  areas: Text = if chosen.is_empty() { "Whole library" } else { names.sorted().join("; ") }
  for at, slot in slots {
    whole = @rounds.get(at) else continue
    is_finished = whole.tables.all(it => it.is_counted)
    if slot.0 == "2027-03-01" { today.push((slot.1, is_finished)) }
    if at == 0 or not is_finished { continue }

    inside = whole.tables.filter(it => chosen.is_empty() or chosen.has(it.area))
    roped_off = inside.filter(it => it.is_out_of_use)
    round = ModelRound { id: whole.id, tables: inside.filter(it => not it.is_out_of_use) }
    uses = (uses.0 + round.tables.size, uses.1 + roped_off.size)
    if round.tables.is_empty() {
      left_out += 1
      continue
    }

    totals = [
      round.tables.sum(it => it.seats),
      round.tables.sum(it => it.people),
      round.tables.sum(it => it.belongings),
    ]
    found = figures_of(round, false, needs_own_table)
    cleared = figures_of(round, true, needs_own_table)
    shared = if needs_own_table { "no" } else { "yes" }
    ending = "{areas},{roped_off.sum(it => it.seats)}"
    rows.push("{slot.0},{slot.1},{cells(totals)},{shared},{cells(found + cleared)},{ending}")
    if found[family - 1] == 0 { shut_out.0 += 1 }
    if cleared[family - 1] == 0 { shut_out.1 += 1 }
  }

  sheet = client.send(Server.spreadsheet.of_rounds(1, needs_own_table, choice))
  expect csv.rows(sheet, ',')[1..].map(row => row.join(",")) == rows
  shown = client.send(Server.patterns.over_weeks(1, family, needs_own_table, choice))
  expect shown.shut_out.rounds == rows.size
    and (shown.shut_out.found, shown.shut_out.cleared) == shut_out
  expect shown.left_out == left_out
  expect (shown.tables.sum(it => it.rounds), shown.tables.sum(it => it.out_of_use)) == uses
  charted = client.send(Server.day.rounds_on(none)) else panic("no time zone")
  expect charted.rounds.map(it => (Int(it.hour), it.room is not none)) == today
}

fn cells(numbers: [Int]) -> Text { numbers.map(number => "{number}").join(",") }

test "the figures agree with a plain model, through corrections, new furniture, areas and crashes" (
  steps: Steps,
  family: PartySize,
  needs_own_table: Bool,
  chosen: Set<AreaIndex>,
) {
  set_time_limit(2m)
  play(() => {
    manager = small_library()
    var model = Model { listed: [], area_names: ["No area", "Children", "Silent"] }
    for area, it in manager.send(Server.tables.list()) {
      move_to_area(manager, it.name, model.typed_area(area))
      model.listed.push(ModelTable { name: it.name, seats: it.seats, area })
    }

    for number, step in steps {
      model.apply(manager, step, "Name {number.zero_pad(2)}")
      model.compare(manager, family, needs_own_table, Set())
      model.compare(manager, family, needs_own_table, chosen)
    }
  })
}
