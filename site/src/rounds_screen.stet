// Where staff start or join a round, and find the earlier ones.
import icons { Icon }
import locale
import router
import extra/data_table { Query, ServerPage }
import ../../share/hours { hour_name, Slot }
import ../../src/account
import ../../src/rounds { Summary }
import ./earlier_round { EarlierRoundButton }
import ./layout { Shell }

view RoundsScreen(edit page: Int = 1, edit page_size: Int = 25) at "/rounds" in Shell {
  live me = await Server.account.me()
  live desk = await Server.rounds.desk()
  live history = await Server.rounds.history(Query { page: @page, page_size: @page_size })

  task live { await Server.follow_changes() }

  <title>"Rounds"</title>
  <header>
    <hgroup>
      <h1>"Rounds"</h1>
      <p>"A round joins the charts once every table has been counted."</p>
    </hgroup>
    if @me.may_manage and @desk is some(desk) { <EarlierRoundButton today={desk.slot.date}/> }
  </header>
  if @desk is some(desk) {
    <div class="columns">
      if not desk.rounds.any(round => round.slot == desk.slot) { <StartCard slot={desk.slot}/> }
      for round in desk.rounds { <RoundCard round={round}/> }
    </div>
  } else {
    <p class="alert warning">
      "Rounds can start once a manager has listed the tables and set the time zone."
    </p>
  }
  <History found={@history} on.query={(@page, @page_size) = (value.page, value.page_size)}/>
}

view StartCard(slot: Slot) {
  fn start() {
    id = await Server.rounds.start()
    router.push("/rounds/{id}")
  }

  <div class="card call">
    <hgroup><h2>"{hour_name(slot.hour)} round"</h2><p>"Nobody has started it yet."</p></hgroup>
    <button class="primary" on.click={await start()}>
      <Icon name={icons.footprints}/>"Start counting"
    </button>
  </div>
}

view RoundCard(round: Summary) {
  <div class="card call">
    <hgroup>
      <h2>"{hour_name(round.slot.hour)} round"</h2>
      <p>"{round.counted} of {round.tables.with_noun("table", "tables")} counted"</p>
    </hgroup>
    if round.is_open and round.counted < round.tables {
      <a class="button primary" href="/rounds/{round.id}">
        <Icon name={icons.footprints}/>"Join in"
      </a>
    } else {
      <a class="button" href="/rounds/{round.id}">"Review"</a>
    }
  </div>
}

view History(found: ServerPage<Summary>, on.query: Query) {
  live columns = [
    data_table.column("slot", "Round", has_data: false),
    data_table.column("status", "Status", has_data: false),
    data_table.column("counters", "Counted by", cell_class: "wrap", has_data: false),
  ]
  live listing = data_table.table(
    found.rows,
    round => round.id,
    @columns,
    found.query,
    server_total: found.total,
    on.query: on.query(value),
  )

  <data_table.Table table={@listing} label="Rounds" empty="No rounds yet.">
    view cell(round, field) {
      match field {
        "slot" => <a class="row-link" href="/rounds/{round.id}">
          "{locale.date(round.slot.date)}, {hour_name(round.slot.hour)}"
        </a>
        "status" => <Status left={round.tables - round.counted}/>
        else => "{locale.list(round.counters)}"
      }
    }
  </data_table.Table>
  if found.total > 0 { <data_table.Footer table={@listing}/> }
}

view Status(left: Int) {
  if left == 0 {
    <span class="status success">"On the charts"</span>
  } else {
    <span class="status warning">"{left.with_noun("table", "tables")} not counted"</span>
  }
}
