// The forms that add tables and edit one.
import editing { Draft }
import text_search
import widgets/combobox
import widgets/dialog
import widgets/floating
import ../../share/furniture { Area, no_area, Table }
import ../../src/tables { Details }
import ./layout { Field }

pub view NewTableForm(areas: List<Area>) {
  var area = ""

  // allow(unchecked-edit): this form only adds, and its area starts out blank.
  <form
    class="card"
    key={1}
    on.submit={
      await Server.tables.add(form)
      form.reset()
      @area = ""
    }
  >
    <h2>"Add tables"</h2>
    <Field label="Name" name="name" placeholder="Such as Window" required autocomplete="off"/>
    <div class="pair">
      <Field label="Seats at each" name="seats" type="number" value="4" required/>
      <Field label="How many" name="how_many" type="number" value="1" required/>
    </div>
    <small class="muted">"Tables that are added together get a number after their name."</small>
    <AreaField label="Area" name="area" areas={areas} typed={@area} on.enter={@area = value}/>
    <button class="primary">"Add"</button>
  </form>
}

pub view TableEditor(listed: Table, areas: List<Area>, on.close) {
  var draft =
    Draft.of(Details { name: listed.name, seats: listed.seats, area: listed.area_name(areas) })

  <dialog.Dialog aria-label="Edit a table" on.close={on.close()}>
    <form
      edits={edit @draft}
      key={listed.id}
      on.submit={
        await Server.tables.update(listed.id, form)
        on.close()
      }
    >
      <h2>"Edit a table"</h2>
      <Field label="Its name" value={edit @draft.name} required autofocus/>
      <Field label="Its seats" type="number" value={edit @draft.seats} required/>
      <AreaField
        label="Its area"
        areas={areas}
        typed={@draft.area.text()}
        on.enter={@draft.area.set(value)}
        form-part={edit @draft.area}
      />
      <footer>
        <button type="button" on.click={on.close()}>"Cancel"</button>
        <button class="primary">"Save"</button>
      </footer>
    </form>
  </dialog.Dialog>
}

// It suggests the areas that there are, and takes a new one's name too. The list opens upward, so
// that it doesn't cover the form's buttons.
view AreaField(label: Str, areas: List<Area>, typed: Text, on.enter: Text, ...combobox.Combobox) {
  live names = areas.map(it => it.name).filter(name => text_search.contains(name, typed))

  <div>
    <label>
      {label}
      <combobox.Combobox
        text={typed}
        options={@names}
        no_options=""
        placement={floating.Placement { side: :top }}
        placeholder={no_area}
        on.input={on.enter(value)}
        on.pick={on.enter(value)}
        ...
      >
        view row(name) { {name} }
      </combobox.Combobox>
    </label>
  </div>
}
