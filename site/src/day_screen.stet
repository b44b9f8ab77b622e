// The first screen: one day's chart, and the room at one of its hours.
import icons { Icon }
import locale
import time
import ../../share/choices { Choice }
import ../../src/account
import ../../src/day { Day, HourRound }
import ./area_picker { AreaPicker }
import ./day_chart { DayChart }
import ./layout { Shell }
import ./what_if
import ./words { day_name }

view DayScreen(edit date: time.Date? = none, edit hour: Int? = none) at "/" in Shell {
  live me = await Server.account.me()
  live shown = await Server.day.rounds_on(@date)

  task live { await Server.follow_changes() }

  fn show(wanted: time.Date?) { (@date, @hour) = (wanted, none) }

  if @shown is some(shown) {
    <header>
      <hgroup>
        <h1>
          if shown.date == shown.today { "Today" } else { {locale.date(shown.date, :weekday)} }
        </h1>
        <p>{day_name(shown.date)}</p>
      </hgroup>
      <DayPicker shown={shown} on.pick={show(value)}/>
    </header>
    <AreaPicker menu={shown.areas} showing={what_if.choice}/>
    if shown.rounds.any(round => round.room is not none) {
      <DayChart
        rounds={narrowed(shown.rounds, what_if.choice)}
        areas={shown.areas.all}
        wanted_hour={edit @hour}
      />
    } else {
      <NothingCharted shown={shown} may_count={@me.may_count} on.pick={show(value)}/>
    }
  } else {
    <Welcome may_manage={@me.may_manage}/>
  }
}

fn narrowed(rounds: [HourRound], choice: Choice) -> List<HourRound> {
  rounds.map(round => HourRound { hour: round.hour, room: round.room.map(it => choice.narrow(it)) })
}

// Picking none stands for today, and goes on doing so after midnight.
view DayPicker(shown: Day, on.pick: time.Date?) {
  <div class="row">
    <button
      class="icon"
      aria-label="Earlier day"
      disabled={shown.earlier is none}
      on.click={on.pick(shown.earlier)}
    >
      <Icon name={icons.chevron_left}/>
    </button>
    <div><input type="date" aria-label="Day" value={shown.date} on.change={on.pick(value)}/></div>
    <button
      class="icon"
      aria-label="Later day"
      disabled={shown.later is none}
      on.click={on.pick(shown.later)}
    >
      <Icon name={icons.chevron_right}/>
    </button>
    <button class="ghost" disabled={shown.date == shown.today} on.click={on.pick(none)}>
      "Today"
    </button>
  </div>
}

view NothingCharted(shown: Day, may_count: Bool, on.pick: time.Date?) {
  <div class="empty">
    <Icon name={icons.chart_column}/>
    <h2>
      if shown.rounds.is_empty() {
        "No rounds on this day"
      } else {
        "No finished rounds on this day"
      }
    </h2>
    <p>"A round joins the chart once every table has been counted."</p>
    <div class="row">
      if may_count and shown.date == shown.today {
        <a class="button primary" href="/rounds">"Go and count"</a>
      }
      if shown.earlier is some(earlier) {
        <button on.click={on.pick(earlier)}>"See {locale.date(earlier, :month_and_day)}"</button>
      }
    </div>
  </div>
}

view Welcome(may_manage: Bool) {
  <div class="empty">
    <Icon name={icons.armchair}/>
    <h1>"Is there room for a family?"</h1>
    if may_manage {
      <p>
        "List the library's tables and set its time zone. Then invite your staff to count them, and each round will be charted here."
      </p>
      <a class="button primary" href="/tables">"Set up the library"</a>
    } else {
      <p>"The charts will be here once a manager has set up the library."</p>
    }
  </div>
}
