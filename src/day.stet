// One day's rounds, for the chart. The page works out the figures, so that its switches and its
// choice of areas act at once.
import time
import server/backend { Now, User }
import ../share/choices { AreaMenu }
import ../share/hours
import ../share/seating { Room }
import ./access
import ./state { State }

// `room` is none until every table has been counted.
pub data HourRound { key hour: time.Hour, room: Room? }

// `earlier` and `later` are the nearest days that are worth a look.
pub data Day {
  date: time.Date,
  today: time.Date,
  earlier: time.Date?,
  later: time.Date?,
  rounds: List<HourRound>,
  areas: AreaMenu,
}

// With no date, this gives today's. It's none until the library has a time zone.
export query rounds_on(user: User, db: State, now: Now, wanted: time.Date?) -> Day? {
  claim succeeds and result?.today == db.slot_at(now)?.date
  claim if succeeds and result is some(day) {
    day.date == (wanted else day.today)
      and day.rounds
        == access.rounds_between(db, user, day.date, day.date)
          .map(((slot, room)) => HourRound { hour: slot.hour, room })
  }

  today = (try db.slot_at(now)).date
  date = wanted else today
  rounds = access.rounds_between(db, user, date, date)
    .map(((slot, room)) => HourRound { hour: slot.hour, room })
  (first, last) = (hours.first_of(date), hours.last_of(date))
  earlier = db.rounds.all_by(it => it.slot).before(first).reversed().first()?.value().slot.date
  next = db.rounds.all_by(it => it.slot).after(last).first()?.value().slot.date
  Day {
    date,
    today,
    earlier,
    later: if next is none and date < today { today } else { next },
    rounds,
    areas: AreaMenu {
      all: access.all_areas(db, user),
      on_show: access.area_ids_on(db, user, date),
    },
  }
}
