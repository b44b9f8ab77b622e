// One table of a round: its count, or the buttons that make one.
import calls { Seen }
import icons { Icon }
import router
import widgets/relative_time { RelativeTime }
import ../../share/furniture { Area, Table }
import ../../share/seating { Tally }
import ../../src/counting { Line, ShownCount }
import ./card_stage { Picks, Stage }
import ./table_picture { TablePicture }
import ./words { table_words, tally_words }

// The result of a press can move another table under the finger, so the tables take no taps while
// this runs.
pub action pause_taps() {
  restart if running

  await sleep(1s)
}

// The screen keeps the picks. `on.pick` gives it this table's new ones, or none to drop them.
pub view CountCard(
  round_id: Text,
  line: Line,
  areas: List<Area>,
  may_count: Bool,
  stage: Stage,
  is_in_sight: Bool,
  picks: Picks?,
  on.pick: Picks?,
) {
  // Until something is picked, the buttons start from the saved count, or from an empty table.
  live entry = picks else Picks { tally: line.count?.tally else Tally {}, seen: line.count?.id }
  live pictured = match stage {
    :uncounted | :picked | :clashing(_) => some(@entry.tally)
    :missed | :saved | :cut_off => line.count?.tally
  }

  task ask_before_leaving {
    run while stage is :picked | :clashing(_)

    await router.ask_before_leaving("Your count of {line.table.name} isn't saved. Leave anyway?")
  }

  fn save(seen: Seen<Text?>) {
    on.pick(@entry)  // An empty table takes no picks, but it too has to outlast a refusal.
    on_exit(() => pause_taps())  // A refusal moves the tables too.
    await Server.counting.save_count(round_id, line.table.id, seen, @entry.tally)
    on.pick(none)
  }

  fn give_up() {
    on.pick(none)
    pause_taps()
  }

  // A card that's out of sight is still drawn, so that it asks before its picks are left.
  <li
    class="card"
    class.settled={stage is :saved}
    hidden={not is_in_sight}
    aria-label={line.table.name}
    tabindex="-1"
  >
    <div class="heading">
      <div>
        <h2>{line.table.name}</h2>
        <small class="muted">{table_words(line.table, areas)}</small>
      </div>
      if @pictured is some(tally) {
        <TablePicture
          seats={line.table.seats}
          people={tally.people}
          belongings={tally.belongings}
          is_out_of_use={tally.is_out_of_use}
        />
      }
    </div>
    match stage {
      :missed | :saved => <Saved line={line} may_count={may_count} on.recount={on.pick(@entry)}/>
      :cut_off => {
        <Saved line={line} may_count={false}/>
        <p class="danger">"Not saved: {tally_words(line.table.seats, @entry.tally)}"</p>
      }
      :clashing(theirs) => <Clash
        seats={line.table.seats}
        theirs={theirs}
        mine={@entry.tally}
        on.keep={give_up()}
        on.replace={await save(value)}
      />
      :uncounted | :picked => {
        // allow(unchecked-edit): picks keep the id that they began with, whatever a refresh brings.
        <form on.submit={await save(Seen.of(@entry.seen))}>
          <TallyPicker
            counted={line.table}
            tally={@entry.tally}
            on.pick={on.pick(Picks { tally: value, seen: @entry.seen })}
          />
          <div class="buttons">
            if line.count is not none {
              <button type="button" on.click={give_up()}>"Cancel"</button>
            }
            <button class.primary={stage is :picked}>{save_label(@entry.tally)}</button>
          </div>
        </form>
      }
    }
  </li>
}

fn save_label(tally: Tally) -> Str {
  if tally.is_out_of_use { return "Save as out of use" }
  if tally == Tally {} { "Save as empty" } else { "Save" }
}

view Saved(line: Line, may_count: Bool, on.recount) {
  if line.count is some(count) {
    <div class="saved">
      <Icon name={icons.circle_check} class="success"/>
      <div>
        <p>{tally_words(line.table.seats, count.tally)}</p>
        <small class="muted">
          "{count.counter}, " <RelativeTime at={count.at} is_past={true}/>
        </small>
      </div>
      if may_count {
        <button class="small" on.click={on.recount()}>"Change"</button>
      }
    </div>
  } else {
    <p class="muted">"Not counted"</p>
  }
}

// Someone else has counted the table meanwhile. If they change that count again, the decision stops
// the next press of Replace.
view Clash(seats: Int, theirs: ShownCount, mine: Tally, on.keep, on.replace: Seen<Text?>) {
  live decision = calls.deciding_on(some(theirs.id))
  var has_just_appeared = true

  // Replace appears about where Save was, so it mustn't take a tap that was meant for that.
  task allow_time_to_read {
    await sleep(1.5s)
    @has_just_appeared = false
  }

  <div class="clash" role="alert">
    <strong>"{theirs.counter} has just counted this table."</strong>
    <p>"Theirs: {tally_words(seats, theirs.tally)}"</p>
    <p>"Yours: {tally_words(seats, mine)}"</p>

    // A form takes no presses while it's being sent, when it would be too late to keep theirs.
    <form on.submit={await on.replace(@decision.seen)}>
      <div class="buttons">
        <button type="button" on.click={on.keep()}>"Keep theirs"</button>
        <button disabled={@has_just_appeared}>"Replace with mine"</button>
      </div>
    </form>
  </div>
}

view TallyPicker(counted: Table, tally: Tally, on.pick: Tally) {
  <NumberRow
    label="People"
    seats={counted.seats}
    most={counted.seats}
    chosen={if tally.is_out_of_use { none } else { tally.people }}
    on.pick={on.pick(Tally {
      people: value,
      belongings: min(tally.belongings, counted.seats - value),
    })}
  />
  <NumberRow
    label="Only belongings"
    seats={counted.seats}
    most={counted.seats - tally.people}
    chosen={if tally.is_out_of_use { none } else { tally.belongings }}
    on.pick={on.pick(Tally { people: tally.people, belongings: value })}
  />
  <div>
    <button
      type="button"
      aria-pressed={tally.is_out_of_use}
      on.click={on.pick(Tally { is_out_of_use: not tally.is_out_of_use })}
    >
      <Icon name={icons.ban}/>"Out of use"
    </button>
  </div>
}

// There's a button for each number, so that a table takes two taps on a phone.
view NumberRow(label: Str, seats: Int, most: Int, chosen: Int?, on.pick: Int) {
  live lines = (seats + 1).ceil_div(7)  // Seven buttons fit across a phone.

  <div role="group" aria-label={label}>
    <small>{label}</small>
    <div class="numbers" style.--columns="{(seats + 1).ceil_div(@lines)}">
      for number in 0..=seats {
        <button
          type="button"
          aria-label="{label}: {number}"
          aria-pressed={number == chosen}
          disabled={number > most}
          on.click={on.pick(number)}
        >
          "{number}"
        </button>
      }
    </div>
  </div>
}
