// What the finished rounds of the last few weeks have in common.
import time
import server/backend { Now, User }
import ../share/figures
import ../share/figures { HourFigures, ShutOut }
import ../share/hours { Slot }
import ../share/seating { CountedTable, PartySize, Room }
import ./access
import ./state { State }

pub type Weeks = Int where 1 <= it <= 12, "Choose from 1 to 12 weeks."

// One hour of the week. Monday is weekday 1.
pub data WeekHour { weekday: Int, hour: time.Hour, shut_out: ShutOut = ShutOut {} }

// How many of a table's rounds found it in each state. Its name and seats are from the last one.
pub data TableUse {
  id: Text,
  name: Text = "",
  seats: Int = 0,
  rounds: Int = 0,
  with_one_person: Int = 0,
  with_belongings: Int = 0,
  wholly_free: Int = 0,
}

pub data Patterns {
  shut_out: ShutOut,
  hours: List<HourFigures>,
  week: List<WeekHour>,
  tables: List<TableUse>,
}

export query over(
  user: User,
  db: State,
  now: Now,
  weeks: Weeks,
  family: PartySize,
  needs_own_table: Bool,
) -> Patterns {
  rounds = finished_rounds(db, user, now, weeks)
  var shut_out = ShutOut {}, week = Map<(Int, Int), WeekHour>()
  for round in rounds {
    (slot, room) = round
    (weekday, hour) = (slot.date.weekday(), slot.hour)
    shut_out.add(room, family, needs_own_table)
    edit cell = week.get_or_insert((weekday, hour), WeekHour { weekday, hour })
    cell.shut_out.add(room, family, needs_own_table)
  }

  hours = figures.by_hour(rounds.map(((slot, room)) => (slot.hour, some(room))), needs_own_table)
  Patterns { shut_out, hours, week: week.values(), tables: table_uses(rounds) }
}

// The weeks end today, so one week has each weekday once.
pub fn finished_rounds(db: State, user: User, now: Moment, weeks: Weeks) -> List<(Slot, Room)> {
  today = db.slot_at(now)?.date else return []
  first = today.plus_days(1 - 7 * weeks) else panic("today is long after the year 0")
  access.rounds_between(db, user, first, today)
    .filter_map(((slot, room)) => room.map(it => (slot, it)))
}

fn table_uses(rounds: [(Slot, Room)]) -> List<TableUse> {
  var by_id = Map<Text, TableUse>()
  for round in rounds {
    for counted in round.1.tables {
      by_id.get_or_insert(counted.id, TableUse { id: counted.id }).add(counted)
    }
  }

  by_id.values()
}

fn TableUse.add(edit self, counted: CountedTable) {
  (@name, @seats) = (counted.name, counted.seats)
  @rounds += 1
  if counted.tally.people == 1 { @with_one_person += 1 }
  if counted.tally.belongings > 0 { @with_belongings += 1 }
  if counted.tally.people + counted.tally.belongings == 0 { @wholly_free += 1 }
}
