// One table of a round: its count, or the buttons that make one.
import calls { Seen }
import icons { Icon }
import router
import widgets/relative_time { RelativeTime }
import ../../share/furniture { Area, Table }
import ../../share/seating { Tally }
import ../../src/counting { Line, ShownCount }
import ./table_picture { TablePicture }
import ./words { table_words, tally_words }

// A count that hasn't been saved. `seen` is the id of the one that was showing when it was begun.
data Entry { tally: Tally, seen: Text? }

// The result of a press can move another table under the finger, so the tables take no taps while
// this runs.
pub action pause_taps() {
  restart if running

  await sleep(1s)
}

pub view CountCard(
  round_id: Text,
  line: Line,
  areas: List<Area>,
  may_count: Bool,
  is_elsewhere: Bool,
) {
  var begun: Entry? = none
  live entry = @begun else Entry { tally: line.count?.tally else Tally {}, seen: line.count?.id }
  live is_counting = may_count and (@begun is not none or line.count is none)
  live is_cut_off = @begun is not none and not may_count
  live shown = if @is_counting { some(@entry.tally) } else { line.count?.tally }

  task ask_before_leaving {
    run while may_count and @begun is not none

    await router.ask_before_leaving("Your count of {line.table.name} isn't saved. Leave anyway?")
  }

  fn save(seen: Seen<Text?>) {
    @begun = @entry  // An empty table takes no picks, but it too has to outlast a refusal.
    on_exit(() => pause_taps())  // A refusal moves the tables too.
    await Server.counting.save_count(round_id, line.table.id, seen, @entry.tally)
    @begun = none
  }

  fn give_up() {
    @begun = none
    pause_taps()
  }

  <li
    class="card"
    class.settled={line.count is not none and @begun is none}
    class.elsewhere={is_elsewhere and not @is_cut_off}
    aria-label={line.table.name}
    tabindex="-1"
  >
    <div class="heading">
      <div>
        <h2>{line.table.name}</h2>
        <small class="muted">{table_words(line.table, areas)}</small>
      </div>
      if @shown is some(tally) {
        <TablePicture
          seats={line.table.seats}
          people={tally.people}
          belongings={tally.belongings}
          is_out_of_use={tally.is_out_of_use}
        />
      }
    </div>
    if not @is_counting {
      <Saved line={line} may_count={may_count} on.recount={@begun = @entry}/>
      if @begun is some(cut_off) {
        <p class="danger">"Not saved: {tally_words(line.table.seats, cut_off.tally)}"</p>
      }
    } else if line.count is some(theirs) and theirs.id != @entry.seen {
      <Clash
        seats={line.table.seats}
        theirs={theirs}
        mine={@entry.tally}
        on.keep={give_up()}
        on.replace={await save(value)}
      />
    } else {
      // allow(unchecked-edit): an entry keeps the id that it began with, whatever a refresh brings.
      <form on.submit={await save(Seen.of(@entry.seen))}>
        <TallyPicker
          counted={line.table}
          tally={@entry.tally}
          on.pick={@begun = Entry { tally: value, seen: @entry.seen }}
        />
        <div class="buttons">
          if line.count is not none {
            <button type="button" on.click={give_up()}>"Cancel"</button>
          }
          <button class.primary={@begun is not none}>
            if @entry.tally.is_out_of_use {
              "Save as out of use"
            } else if @entry.tally == Tally {} {
              "Save as empty"
            } else {
              "Save"
            }
          </button>
        </div>
      </form>
    }
  </li>
}

view Saved(line: Line, may_count: Bool, on.recount) {
  if line.count is some(count) {
    <div class="saved">
      <Icon name={icons.circle_check} class="success"/>
      <div>
        <p>{tally_words(line.table.seats, count.tally)}</p>
        <small class="muted">
          "{count.counter}, " <RelativeTime at={count.at} is_past={true}/>
        </small>
      </div>
      if may_count {
        <button class="small" on.click={on.recount()}>"Change"</button>
      }
    </div>
  } else {
    <p class="muted">"Not counted"</p>
  }
}

// Someone else has counted the table meanwhile. If they change that count again, the decision stops
// the next press of Replace.
view Clash(seats: Int, theirs: ShownCount, mine: Tally, on.keep, on.replace: Seen<Text?>) {
  live decision = calls.deciding_on(some(theirs.id))
  var has_just_appeared = true

  // Replace appears about where Save was, so it mustn't take a tap that was meant for that.
  task allow_time_to_read {
    await sleep(1.5s)
    @has_just_appeared = false
  }

  <div class="clash" role="alert">
    <strong>"{theirs.counter} has just counted this table."</strong>
    <p>"Theirs: {tally_words(seats, theirs.tally)}"</p>
    <p>"Yours: {tally_words(seats, mine)}"</p>

    // A form takes no presses while it's being sent, when it would be too late to keep theirs.
    <form on.submit={await on.replace(@decision.seen)}>
      <div class="buttons">
        <button type="button" on.click={on.keep()}>"Keep theirs"</button>
        <button disabled={@has_just_appeared}>"Replace with mine"</button>
      </div>
    </form>
  </div>
}

view TallyPicker(counted: Table, tally: Tally, on.pick: Tally) {
  <NumberRow
    label="People"
    seats={counted.seats}
    most={counted.seats}
    chosen={if tally.is_out_of_use { none } else { tally.people }}
    on.pick={on.pick(Tally {
      people: value,
      belongings: min(tally.belongings, counted.seats - value),
    })}
  />
  <NumberRow
    label="Only belongings"
    seats={counted.seats}
    most={counted.seats - tally.people}
    chosen={if tally.is_out_of_use { none } else { tally.belongings }}
    on.pick={on.pick(Tally { people: tally.people, belongings: value })}
  />
  <div>
    <button
      type="button"
      aria-pressed={tally.is_out_of_use}
      on.click={on.pick(Tally { is_out_of_use: not tally.is_out_of_use })}
    >
      <Icon name={icons.ban}/>"Out of use"
    </button>
  </div>
}

// There's a button for each number, so that a table takes two taps on a phone.
view NumberRow(label: Str, seats: Int, most: Int, chosen: Int?, on.pick: Int) {
  live lines = (seats + 1).ceil_div(7)  // Seven buttons fit across a phone.

  <div role="group" aria-label={label}>
    <small>{label}</small>
    <div class="numbers" style.--columns="{(seats + 1).ceil_div(@lines)}">
      for number in 0..=seats {
        <button
          type="button"
          aria-label="{label}: {number}"
          aria-pressed={number == chosen}
          disabled={number > most}
          on.click={on.pick(number)}
        >
          "{number}"
        </button>
      }
    </div>
  </div>
}
