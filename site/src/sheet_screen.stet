// One round, as staff fill it in. Each sees the others' counts as they're saved.
import calls
import icons { Icon }
import router
import widgets/dialog
import widgets/relative_time { RelativeTime }
import ../../share/furniture { Area, has_named_area, whole_library }
import ../../share/hours { hour_name }
import ../../src/counting { Line, Sheet }
import ../../src/rounds
import ./area_options { area_value, whole_library_value }
import ./card_stage { Filter, is_in_area, Picks, stage_of }
import ./count_card { CountCard }
import ./layout { Shell }
import ./table_picture { SeatKey }
import ./words { day_name, tally_words }

view SheetScreen(id: Text) at "/rounds/{id}" in Shell {
  live sheet = await Server.counting.sheet_for(id)
  var only: Area? = none
  live narrowed_to = @sheet.areas.first_where(area => @only is some(it) and it.id == area.id)
  live has_in_use = @sheet.lines.any(line => is_in_area(line, @only) and not is_out_of_use(line))
  live has_uncounted = @sheet.lines.any(line => line.count is none and is_in_area(line, @only))
  var hides_counted = false
  live filter = Filter { area: @only, hides_counted: @hides_counted and @has_uncounted }
  var unsaved = Map<Text, Picks>()  // by table id

  task live { await Server.follow_changes() }

  fn set_picks(table_id: Text, picks: Picks?) {
    if picks is some(it) { @unsaved[table_id] = it } else { _ = @unsaved.swap_remove(table_id) }
  }

  fn drop_picks_in(area: Area) {
    for line in @sheet.lines {
      if is_in_area(line, area) { set_picks(line.table.id, none) }
    }
  }

  // The question lists the numbers that would go, since their cards may be hidden. Only those are
  // sent as seen, whatever a refresh brings while it's open.
  fn put_out_of_use(area: Area) {
    lines = @sheet.lines.filter(line => is_in_area(line, area) and not is_out_of_use(line))
    seen_ids = Set.of(lines.filter_map(line => line.count?.id))
    question = "Save every table in {area.name} as out of use?"
    if await dialog.confirm(question, replaced_words(lines), accept: "Save as out of use") {
      await Server.counting.save_area_out_of_use(id, area.id, seen_ids)
      drop_picks_in(area)
    }
  }

  <title>"{hour_name(@sheet.slot.hour)} round"</title>
  <header>
    <hgroup>
      <h1>"{hour_name(@sheet.slot.hour)} round"</h1>
      <p>{day_name(@sheet.slot.date)}</p>
    </hgroup>
  </header>
  <Progress sheet={@sheet}/>
  <div class="row tools">
    <SeatKey/>
    if has_named_area(@sheet.areas) {
      <AreaSelect areas={@sheet.areas} only={edit @only}/>
    }
    if @has_uncounted {
      <label>
        <input type="checkbox" role="switch" checked={edit @hides_counted}/>"Hide counted tables"
      </label>
    }
  </div>
  if @narrowed_to is some(area) and @sheet.may_count and @has_in_use {
    <div>
      <button on.click={await put_out_of_use(area)}>
        <Icon name={icons.ban}/>"Whole area out of use"
      </button>
    </div>
  }
  <ul
    class="sheet"
    class.unready={count_card.pause_taps.running}
    // A touch that fell through an unready table mustn't count if the finger is lifted later.
    on.touchend={if event.target_is_self { event.prevent_default() }}
  >
    for line in @sheet.lines key line.table.id {
      picks = @unsaved.get(line.table.id)
      stage = stage_of(line, picks, @sheet.may_count)
      <CountCard
        round_id={id}
        line={line}
        areas={@sheet.areas}
        may_count={@sheet.may_count}
        stage={stage}
        is_in_sight={@filter.shows(line, stage)}
        picks={picks}
        on.pick={set_picks(line.table.id, value)}
      />
    }
  </ul>
  if @sheet.may_delete { <div><DeleteButton sheet={@sheet}/></div> }
}

fn is_out_of_use(line: Line) -> Bool { line.count?.tally.is_out_of_use == true }

// It's blank if none of these tables has been counted.
fn replaced_words(lines: [Line]) -> Text {
  counts = lines.filter_map(line => {
    count = try line.count
    "{line.table.name}: {tally_words(line.table.seats, count.tally)} ({count.counter})"
  })

  if counts.is_empty() { return "" }
  "This replaces {counts.size.with_noun("count", "counts")}.\n{counts.join("\n")}"
}

view AreaSelect(areas: List<Area>, edit only: Area?) {
  <label>
    "Area"
    <select
      value={@only.map(area => area_value(area)) else whole_library_value}
      on.change={@only = areas.first_where(area => area_value(area) == value)}
    >
      <option value={whole_library_value}>{whole_library}</option>
      for area in areas key area.id { <option value={area_value(area)}>{area.name}</option> }
    </select>
  </label>
}

view Progress(sheet: Sheet) {
  live counted = sheet.lines.count(line => line.count is not none)
  live is_complete = @counted == sheet.lines.size

  <div class="progress">
    <p role="status">
      <strong>"{@counted} of {sheet.lines.size.with_noun("table", "tables")} counted"</strong>
    </p>
    if @is_complete {
      <a class="button primary small" href="/?date={sheet.slot.date}&hour={sheet.slot.hour}">
        <Icon name={icons.chart_column}/>"See it on the chart"
      </a>
    } else if sheet.is_open {
      <small class="muted">"Closes " <RelativeTime at={sheet.closes_at}/></small>
    }
    <progress aria-label="Tables counted" value={@counted} max={sheet.lines.size}></progress>
  </div>
  if not sheet.is_open {
    <p class="alert" class.warning={not @is_complete}>
      if sheet.is_from_paper {
        "This round is from paper. Only a manager can fill it in."
      } else if @is_complete {
        "This round has closed. Only a manager can correct it."
      } else {
        "This round closed unfinished, so it isn't on the charts. Only a manager can finish it."
      }
    </p>
  }
}

view DeleteButton(sheet: Sheet) {
  live decision = calls.deciding_on(sheet.lines.map(line => line.count?.id))

  fn delete() {
    detail = "Its counts will be gone for good, and it will leave the charts."
    if await dialog.confirm("Delete this round?", detail, accept: "Delete", is_destructive: true) {
      await Server.rounds.delete(sheet.id, @decision.seen)
      router.replace("/rounds")
    }
  }

  <button class="ghost" on.click={await delete()}><Icon name={icons.trash}/>"Delete round"</button>
}
