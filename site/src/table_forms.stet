// The forms that add tables and edit one.
import editing { Draft }
import widgets/dialog
import ../../share/furniture { Table }
import ../../src/tables { Details }
import ./layout { Field }

pub view NewTableForm() {
  <form
    class="card"
    key={1}
    on.submit={
      await Server.tables.add(form)
      form.reset()
    }
  >
    <h2>"Add tables"</h2>
    <Field label="Name" name="name" placeholder="Such as Window" required autocomplete="off"/>
    <div class="pair">
      <Field label="Seats at each" name="seats" type="number" value="4" required/>
      <Field label="How many" name="how_many" type="number" value="1" required/>
    </div>
    <small class="muted">"Tables that are added together get a number after their name."</small>
    <button class="primary">"Add"</button>
  </form>
}

pub view TableEditor(listed: Table, on.close) {
  var draft = Draft.of(Details { name: listed.name, seats: listed.seats })

  <dialog.Dialog aria-label="Edit a table" on.close={on.close()}>
    <form
      edits={edit @draft}
      key={listed.id}
      on.submit={
        await Server.tables.update(listed.id, form)
        on.close()
      }
    >
      <h2>"Edit a table"</h2>
      <Field label="Its name" value={edit @draft.name} required autofocus/>
      <Field label="Its seats" type="number" value={edit @draft.seats} required/>
      <footer>
        <button type="button" on.click={on.close()}>"Cancel"</button>
        <button class="primary">"Save"</button>
      </footer>
    </form>
  </dialog.Dialog>
}
