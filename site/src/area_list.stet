// The library's areas, where a manager renames them.
import editing { Draft }
import icons { Icon }
import widgets/dialog
import ../../share/furniture { Area, Table }
import ../../src/areas
import ./layout { Field }

pub view AreaList(all_areas: List<Area>, tables: List<Table>) {
  <div class="card">
    <h2>"Areas"</h2>
    <ul class="list areas">
      for area in all_areas key area.id {
        if area.id is some(id) {
          <AreaRow id={id} name={area.name} tables={tables.count(it => it.area_id == id)}/>
        }
      }
    </ul>
  </div>
}

view AreaRow(id: Text, name: Text, tables: Int) {
  var is_renaming = false

  <li>
    <div class="name">{name}<small>{tables.with_noun("table", "tables")}</small></div>
    <button
      class="ghost icon"
      aria-label="Rename {name}"
      data-tip="Rename"
      on.click={@is_renaming = true}
    >
      <Icon name={icons.pencil}/>
    </button>
    if @is_renaming {
      <AreaEditor id={id} name={name} on.close={@is_renaming = false}/>
    }
  </li>
}

view AreaEditor(id: Text, name: Text, on.close) {
  var draft = Draft.of(name)

  <dialog.Dialog aria-label="Rename an area" on.close={on.close()}>
    <form
      edits={edit @draft}
      key={id}
      on.submit={
        await Server.areas.rename(id, form)
        on.close()
      }
    >
      <h2>"Rename an area"</h2>
      <Field label="Its name" value={edit @draft} required autofocus/>
      <small class="muted">"Past rounds will show the new name too."</small>
      <footer>
        <button type="button" on.click={on.close()}>"Cancel"</button>
        <button class="primary">"Save"</button>
      </footer>
    </form>
  </dialog.Dialog>
}
