// The last few weeks taken together: an average day, the worst hours, and how each table is used.
import browser
import calls
import icons { Icon }
import ../../share/hours { hour_name }
import ../../src/patterns { Patterns, Weeks }
import ../../src/spreadsheet
import ./area_picker { AreaPicker }
import ./hour_chart { HourChart }
import ./layout { Shell }
import ./pattern_tables { TableUses, WeekGrid }
import ./what_if
import ./words { family_name, shut_out_words }

const periods: List<Weeks> = [1, 4, 12]

// This screen doesn't follow changes, since its query reads weeks of counts.
view PatternsScreen(edit weeks: Weeks = 4) at "/patterns" in Shell {
  live asked = Server.patterns.over_weeks(
    @weeks, what_if.family, what_if.switches.needs_own_table, what_if.choice,
  )
  live shown = calls.keep_previous(@asked)
  live days = 7 * (@shown.value?.weeks else @weeks)

  fn download() {
    text =
      await Server.spreadsheet.of_rounds(@weeks, what_if.switches.needs_own_table, what_if.choice)

    // Excel needs this mark to read a name such as "Café".
    mark = if text.size > text.char_count() { "\u{feff}" } else { "" }
    Files.download(File(["{mark}{text}"], "empty-seats.csv"))
  }

  <title>"Patterns"</title>
  <header>
    <hgroup><h1>"Patterns"</h1><p>"The last {@days} days, including today"</p></hgroup>
    <small class="muted" role="status">
      if @shown.is_stale and @asked.failure is none { "Updating…" }
    </small>
    <div class="segmented">
      for period in periods {
        <button aria-pressed={period == @weeks} on.click={@weeks = period}>
          {period.with_noun("week", "weeks")}
        </button>
      }
    </div>
    <button class="ghost" on.click={await download()}>
      <Icon name={icons.download}/>"Download CSV"
    </button>
  </header>
  if @shown.value is some(found) { <AreaPicker menu={found.areas} showing={found.choice}/> }
  if @asked.failure is some(failure) {
    <p class="alert danger">{failure.message}</p>
  } else if @shown.value is some(found) {
    if found.shut_out.rounds > 0 {
      <Findings found={found} is_stale={@shown.is_stale}/>
    } else if found.areas.on_show.is_empty() {
      <NoPatterns/>
    } else {
      <NoSeats/>
    }
    if not found.tables.is_empty() {
      <section class.stale={@shown.is_stale}>
        <hgroup>
          <h2>"How staff found each table"</h2>
          <p>"A large table that often has one person at it may serve better as two small ones."</p>
        </hgroup>
        <TableUses tables={found.tables}/>
      </section>
    }
  }
}

view Findings(found: Patterns, is_stale: Bool) {
  <div class="finding" class.stale={is_stale}>
    <h2 class.warning={found.shut_out.found > 0}>
      {shut_out_words(found.shut_out, found.left_out, found.family)}
    </h2>
  </div>
  <what_if.Controls/>
  <section class.stale={is_stale}>
    <h2>"An average day"</h2>
    <HourChart hours={found.hours} is_cleared={what_if.switches.is_cleared}>
      view caption(hour) {
        <strong>{hour_name(hour.hour)}</strong>
        <small class="muted">{hour.rounds.with_noun("round", "rounds")}</small>
      }
    </HourChart>
  </section>
  <section class.stale={is_stale}>
    <h2>
      "Rounds with no table for a {family_name(found.family)}"
      if what_if.switches.is_cleared { ", even with belongings cleared" }
    </h2>
    <WeekGrid hours={found.hours.map(it => it.hour)} week={found.week}/>
  </section>
}

view NoSeats() {
  <div class="empty">
    <Icon name={icons.armchair}/>
    <h2>"No seats in this time"</h2>
    <p>"None of the finished rounds had a table in use here."</p>
  </div>
}

view NoPatterns() {
  <div class="empty">
    <Icon name={icons.calendar_range}/>
    <h2>"No finished rounds in this time"</h2>
    <p>"After a few days of rounds, this shows which hours and tables leave families standing."</p>
  </div>
}
