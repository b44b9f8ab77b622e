// The two tables on the Patterns screen.
import fields
import locale
import time
import extra/data_table
import ../../share/figures { ShutOut }
import ../../share/hours { hour_name }
import ../../src/patterns { TableUse, WeekHour }
import ./what_if

data WeekdayRow { weekday: Int, name: Text }

WeekdayRow is fields.Fields

// It has a row for each weekday and a column for each hour, which goes by that hour's name.
pub view WeekGrid(hours: List<time.Hour>, week: List<WeekHour>) {
  live rows = List.filled_by(7, at => WeekdayRow {
    weekday: at + 1,
    name: locale.weekday_name(at + 1, short: true),
  })

  live columns = [data_table.column("name", "Day", sortable: false)]
    + hours.map(hour => data_table.column(hour_name(hour), hour_name(hour), has_data: false))
  live grid = data_table.table(@rows, row => row.name, @columns)

  <data_table.Table table={@grid} label="Hours of the week" cards={false} class="week pin-first">
    view cell(row, field) {
      if field == "name" {
        {row.name}
      } else if week.first_where(it => it.weekday == row.weekday and hour_name(it.hour) == field)
          is some(found) {
        <Heat shut_out={found.shut_out}/>
      } else {
        <span class="muted" role="img" aria-label="No rounds">"–"</span>
      }
    }
  </data_table.Table>
}

view Heat(shut_out: ShutOut) {
  live times = if what_if.switches.is_cleared { shut_out.cleared } else { shut_out.found }

  <span class="heat" style.--share="{percent(@times, shut_out.rounds)}%">
    "{@times} of {shut_out.rounds}"
  </span>
}

// This is the share of a table that has no rounds. It sorts as less than any other.
const no_share = -1.0

// `alone`, `belongings` and `free` are percentages of the table's rounds.
data UseRow {
  id: Text,
  name: Text,
  seats: Int,
  rounds: Int,
  alone: F64,
  belongings: F64,
  free: F64,
  out_of_use: Int,
}

UseRow is fields.Fields

fn UseRow.new(used: TableUse) -> UseRow {
  UseRow {
    id: used.id,
    name: used.name,
    seats: used.seats,
    rounds: used.rounds,
    alone: share_of(used.with_one_person, used.rounds),
    belongings: share_of(used.with_belongings, used.rounds),
    free: share_of(used.wholly_free, used.rounds),
    out_of_use: used.out_of_use,
  }
}

fn share_of(part: Int, rounds: Int) -> F64 {
  if rounds == 0 { no_share } else { percent(part, rounds) }
}

pub view TableUses(tables: List<TableUse>) {
  live columns = [
    data_table.column("name", "Table"),
    data_table.column("seats", "Seats"),
    data_table.column("rounds", "Rounds"),
    data_table.column("alone", "Had one person"),
    data_table.column("belongings", "Had belongings"),
    data_table.column("free", "Was wholly free"),
    data_table.column("out_of_use", "Out of use"),
  ]
  live listing = data_table.table(
    tables.map(it => UseRow(it)),
    row => row.id,
    @columns,
    default_sort: "-belongings",
  )

  <data_table.Table table={@listing} label="Tables" class="table-uses">
    view cell(row, field) {
      match field {
        "alone" => <Share share={row.alone} color="var(--person)"/>
        "belongings" => <Share share={row.belongings} color="var(--belongings)"/>
        "free" => <Share share={row.free} color="var(--success-mark)"/>
        else => "{@listing.cell_text(row, field)}"
      }
    }
  </data_table.Table>
  if @listing.page_count > 1 { <data_table.Footer table={@listing}/> }
}

view Share(share: F64, color: Literal) {
  if share == no_share {
    <span class="muted" role="img" aria-label="No rounds">"–"</span>
  } else {
    <span class="share">
      {percent_text(share)}
      <span style.--share="{share}%" style.color={color}></span>
    </span>
  }
}

// Rounds to the nearest whole percent, but not to never or to always. A share that would be gets
// 0.5 or 99.5, which sorts between its neighbors.
fn percent(part: Int, whole: Int) -> F64 {
  require 0 <= part <= whole and whole > 0
  claim (result == 0.0) == (part == 0) and (result == 100.0) == (part == whole)

  match (200 * part + whole) / (2 * whole) {
    0 if part > 0 => 0.5
    100 if part < whole => 99.5
    nearest => F64(nearest)
  }
}

fn percent_text(share: F64) -> Text {
  if 0.0 < share < 1.0 { return "<1%" }
  if 99.0 < share < 100.0 { return ">99%" }
  "{share.to_fixed(0)}%"
}
