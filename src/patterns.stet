// What the finished rounds of the last few weeks have in common.
import time
import server/backend { Now, User }
import ../share/choices { AreaMenu, Choice }
import ../share/figures { Charted, HourFigures, ShutOut }
import ../share/hours { Slot }
import ../share/seating { CountedTable, PartySize, Room }
import ./access
import ./rooms
import ./state { State }

pub type Weeks = Int where 1 <= it <= 12, "Choose from 1 to 12 weeks."

// One hour of the week. Monday is weekday 1.
pub data WeekHour { weekday: Int, hour: time.Hour, shut_out: ShutOut = ShutOut {} }

// How many finished rounds found a table in each state. Its name and seats are from the last one.
// Those that found it out of use aren't among its `rounds`.
pub data TableUse {
  id: Text,
  name: Text = "",
  seats: Int = 0,
  rounds: Int = 0,
  with_one_person: Int = 0,
  with_belongings: Int = 0,
  wholly_free: Int = 0,
  out_of_use: Int = 0,
}

// It says which weeks, family and areas it's for, since the page goes on showing it while it asks
// again.
pub data Patterns {
  weeks: Weeks,
  family: PartySize,
  choice: Choice,
  areas: AreaMenu,
  shut_out: ShutOut,
  left_out: Int,  // the finished rounds that had no seats
  hours: List<HourFigures>,
  week: List<WeekHour>,
  tables: List<TableUse>,
}

export query over_weeks(
  user: User,
  db: State,
  now: Now,
  weeks: Weeks,
  family: PartySize,
  needs_own_table: Bool,
  choice: Choice = Choice {},
) -> Patterns {
  // Every figure is made from the chosen areas of all the period's finished rounds, and from
  // nothing else. A round that had no seats there only counts toward each table's use.
  spec finished = narrowed(finished_rounds(db, user, now, weeks), choice)
  spec charted = finished.filter(round => round.1.has_seats())
  claim succeeds
    and (result.weeks, result.family, result.choice) == (weeks, family, choice)
    and result.shut_out.is_count_of(charted.map(round => round.1), family, needs_own_table)
    and is_day_of(result.hours, charted, needs_own_table)
    and is_week_of(result.week, charted, family, needs_own_table)
    and are_uses_of(result.tables, all_counts(finished))

  // No finished round goes unmentioned.
  claim if succeeds { result.shut_out.rounds + result.left_out == finished.size }

  whole_rounds = finished_rounds(db, user, now, weeks)
  areas = AreaMenu { all: access.all_areas(db, user), on_show: area_ids(whole_rounds) }
  in_chosen_areas = narrowed(whole_rounds, choice)
  tables = table_uses(in_chosen_areas)
  Charted { rounds, left_out } = figures.charted(in_chosen_areas)
  Patterns {
    weeks,
    family,
    choice,
    areas,
    shut_out: figures.shut_out_of(rounds, family, needs_own_table),
    left_out,
    hours: average_day(rounds, needs_own_table),
    week: week_hours(rounds, family, needs_own_table),
    tables,
  }
}

pub fn narrowed(take rounds: List<(Slot, Room)>, choice: Choice) -> List<(Slot, Room)> {
  claim identical(result, (old rounds).map(((slot, room)) => (slot, choice.narrow(room))))

  var kept = List<(Slot, Room)>()
  for (slot, room) in take rounds { kept.push((slot, choice.narrow(room))) }

  kept
}

fn area_ids(rounds: [(Slot, Room)]) -> Set<Text?> {
  var ids = Set<Text?>()
  for round in rounds {
    for it in round.1.tables { ids.add(it.area_id) }
  }

  ids
}

// The weeks end today, so one week has each weekday once.
pub spec fn is_in_period(db: State, now: Moment, weeks: Weeks, slot: Slot) -> Bool {
  db.slot_at(now) is some(current) and 0 <= time.days_between(slot.date, current.date) < 7 * weeks
}

pub fn finished_rounds(db: State, user: User, now: Moment, weeks: Weeks) -> List<(Slot, Room)> {
  claim every (slot, room) in result {
    is_in_period(db, now, weeks, slot) and rooms.has_round(db, slot, some(room))
  }

  claim every (id, saved) in db.rounds.entries() {
    if is_in_period(db, now, weeks, saved.slot) and rooms.is_finished(db, id, saved) {
      any (slot, room) in result {
        slot == saved.slot and rooms.is_room_of(db, id, saved, some(room))
      }
    }
  }

  claim hours.is_in_order(result)

  today = db.slot_at(now)?.date else return []
  first = today.plus_days(1 - 7 * weeks) else panic("today is long after the year 0")
  rounds = access.rounds_between(db, user, first, today)
  proof stay_in_order(rounds)
  rounds.filter_map(((slot, room)) => room.map(it => (slot, it)))
}

proof fn stay_in_order(rounds: [(Slot, Room?)]) {
  require hours.is_in_order(rounds)
  claim hours.is_in_order(rounds.filter_map(((slot, room)) => room.map(it => (slot, it))))

  if rounds.size > 0 { stay_in_order(rounds[..rounds.size - 1]) }
}

pub spec fn rooms_at(rounds: [(Slot, Room)], hour: time.Hour) -> List<Room> {
  rounds.filter(((slot, _)) => slot.hour == hour).map(((_, room)) => room)
}

// Each hour that had a round is there, with the totals of just its own rounds.
pub spec fn is_day_of(day: [HourFigures], rounds: [(Slot, Room)], needs_own_table: Bool) -> Bool {
  rounds.all(((slot, _)) => day.any(it => it.hour == slot.hour))
    and day.all(it => it.are_totals_of(rooms_at(rounds, it.hour), needs_own_table))
}

fn average_day(rounds: [(Slot, Room)], needs_own_table: Bool) -> List<HourFigures> {
  claim is_day_of(result, rounds, needs_own_table)

  hourly = rounds.map(((slot, room)) => (slot.hour, some(room)))
  prove every hour: time.Hour {
    identical(figures.finished_at(hourly, hour), rooms_at(rounds, hour))
  }

  figures.by_hour(hourly, needs_own_table)
}

pub spec fn rooms_on(rounds: [(Slot, Room)], weekday: Int, hour: Int) -> List<Room> {
  rounds
    .filter(((slot, _)) => slot.date.weekday() == weekday and slot.hour == hour)
    .map(((_, room)) => room)
}

// The same, for each hour of the week.
pub spec fn is_week_of(
  week: [WeekHour],
  rounds: [(Slot, Room)],
  family: PartySize,
  needs_own_table: Bool,
) -> Bool {
  rounds.all(
    ((slot, _)) => week.any(it => it.weekday == slot.date.weekday() and it.hour == slot.hour)
  )
    and every it in week {
      it.shut_out.is_count_of(rooms_on(rounds, it.weekday, it.hour), family, needs_own_table)
    }
}

fn week_hours(rounds: [(Slot, Room)], family: PartySize, needs_own_table: Bool) -> List<WeekHour> {
  claim is_week_of(result, rounds, family, needs_own_table)

  var week = Map<(Int, Int), WeekHour>()
  for done, round in rounds {
    invariant every (slot, _) in rounds[..done] { week.has((slot.date.weekday(), slot.hour)) }
    invariant every key, it in week {
      key == (it.weekday, it.hour)
        and it.shut_out.is_count_of(
          rooms_on(rounds[..done], it.weekday, it.hour),
          family,
          needs_own_table,
        )
    }

    (slot, room) = round
    (weekday, hour) = (slot.date.weekday(), slot.hour)
    edit cell = week.get_or_insert((weekday, hour), WeekHour { weekday, hour })
    cell.shut_out.add(room, family, needs_own_table)
  }

  week.values()
}

pub spec fn all_counts(rounds: [(Slot, Room)]) -> List<CountedTable> {
  rounds.flat_map(((_, room)) => room.tables)
}

pub spec fn TableUse.is_summary_of(self, counts: [CountedTable]) -> Bool {
  own = counts.filter(it => it.id == @id)
  own.last() is some(last)
    and @name == last.name
    and @seats == last.seats
    and @out_of_use == own.count(it => it.tally.is_out_of_use)
    and @rounds == own.size - @out_of_use
    and @with_one_person == own.count(it => it.tally.people == 1)
    and @with_belongings == own.count(it => it.tally.belongings > 0)
    and @wholly_free == own.count(
      it => it.tally.people == 0 and it.tally.belongings == 0 and not it.tally.is_out_of_use
    )
}

// Each table that was counted is there, and is described by just its own counts.
pub spec fn are_uses_of(tables: [TableUse], counts: [CountedTable]) -> Bool {
  counts.all(counted => tables.any(it => it.id == counted.id))
    and tables.all(it => it.is_summary_of(counts))
}

spec fn has_uses_of(by_id: Map<Text, TableUse>, counts: [CountedTable]) -> Bool {
  counts.all(counted => by_id.has(counted.id))
    and every id, it in by_id { it.id == id and it.is_summary_of(counts) }
}

fn table_uses(rounds: [(Slot, Room)]) -> List<TableUse> {
  claim are_uses_of(result, all_counts(rounds))

  var by_id = Map<Text, TableUse>()
  for done, round in rounds {
    invariant has_uses_of(by_id, all_counts(rounds[..done]))

    for at, counted in round.1.tables {
      invariant has_uses_of(by_id, all_counts(rounds[..done]) + round.1.tables[..at])

      spec earlier = all_counts(rounds[..done]) + round.1.tables[..at]
      prove by_id.has(counted.id) or earlier.filter(it => it.id == counted.id).size == 0
      by_id.get_or_insert(counted.id, TableUse { id: counted.id }).add(counted)
      prove by_id[counted.id].is_summary_of(earlier + [counted])
      prove has_uses_of(by_id, earlier + [counted])
      prove identical(earlier + [counted], all_counts(rounds[..done]) + round.1.tables[..at + 1])
    }
  }

  by_id.values()
}

fn TableUse.add(edit self, counted: CountedTable) {
  (@name, @seats) = (counted.name, counted.seats)
  if counted.tally.is_out_of_use {
    @out_of_use += 1
    return
  }

  @rounds += 1
  if counted.tally.people == 1 { @with_one_person += 1 }
  if counted.tally.belongings > 0 { @with_belongings += 1 }
  if counted.tally.people + counted.tally.belongings == 0 { @wholly_free += 1 }
}
