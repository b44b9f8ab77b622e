// The manager's list of tables, in the order that staff walk past them.
import calls
import icons { Icon }
import extra/sortable { Sortable }
import widgets/dialog
import ../../share/furniture { Area, Table }
import ../../src/areas
import ../../src/tables
import ./area_list { AreaList }
import ./layout { Shell }
import ./table_forms { NewTableForm, TableEditor }
import ./table_picture { TablePicture }
import ./time_zone_form { TimeZoneForm }
import ./words { table_words }
import ../../src/time_zone

view TablesScreen() at "/tables" in Shell {
  live saved = await Server.tables.list()
  live all_areas = await Server.areas.list()
  live zone_name = await Server.time_zone.chosen()
  live zone_names = await Server.time_zone.names()
  live seats = @saved.sum(it => Int(it.seats))

  <title>"Tables"</title>
  <header>
    <hgroup>
      <h1>"Tables"</h1>
      <p>
        "{@saved.size.with_noun("table", "tables")} with {@seats.with_noun("seat", "seats")}. Changes apply from the next round."
      </p>
    </hgroup>
  </header>
  <div class="with-aside">
    <WalkingOrder saved={@saved} all_areas={@all_areas}/>
    <div class="stack">
      <NewTableForm areas={@all_areas}/>
      if not @all_areas.is_empty() { <AreaList all_areas={@all_areas} tables={@saved}/> }
      <TimeZoneForm saved={@zone_name} names={@zone_names}/>
    </div>
  </div>
}

view WalkingOrder(saved: List<Table>, all_areas: List<Area>) {
  // A row stays where it was dropped while the move is being saved.
  live shown = {
    var order = copy saved
    for call in Server.tables.move.pending {
      order = furniture.moved(order, call.args.id, call.args.before)
    }

    order
  }

  <div class="stack">
    if saved.is_empty() {
      <p class="empty">"No tables yet. List each one that visitors can sit at."</p>
    } else {
      <p class="muted">"Drag them into the order that staff walk past them."</p>
    }
    <Sortable
      items={@shown}
      id={it => it.id}
      name={it => it.name}
      label="Tables"
      by_handle_only
      on.move={Server.tables.move(value.id, value.before)}
    >
      view row(listed) { <TableRow listed={listed} all_areas={all_areas}/> }
    </Sortable>
  </div>
}

view TableRow(listed: Table, all_areas: List<Area>) {
  live decision = calls.deciding_on(listed)
  var is_editing = false

  fn remove() {
    detail = "Rounds that have already begun will keep it."
    if await dialog.confirm(
      "Remove {listed.name}?",
      detail,
      accept: "Remove",
      is_destructive: true,
    ) {
      await Server.tables.remove(@decision.seen)
    }
  }

  <div class="listed">
    <div class="words">
      <strong>{listed.name}</strong>
      <small class="muted">{table_words(listed, all_areas)}</small>
    </div>
    <TablePicture seats={listed.seats}/>
    <button
      class="ghost icon"
      aria-label="Edit {listed.name}"
      data-tip="Edit"
      on.click={@is_editing = true}
    >
      <Icon name={icons.pencil}/>
    </button>
    <button
      class="ghost icon"
      aria-label="Remove {listed.name}"
      data-tip="Remove"
      on.click={await remove()}
    >
      <Icon name={icons.trash}/>
    </button>
  </div>
  if @is_editing {
    <TableEditor listed={listed} areas={all_areas} on.close={@is_editing = false}/>
  }
}
