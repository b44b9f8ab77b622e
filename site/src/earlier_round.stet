// How a manager enters a round that was made on paper.
import router
import time
import widgets/dialog
import ../../share/hours { hour_name }
import ../../src/rounds
import ./layout { Field }

pub view EarlierRoundButton(today: time.Date) {
  var is_open = false

  <button on.click={@is_open = true}>"Add an earlier round"</button>
  if @is_open {
    <dialog.Dialog aria-label="An earlier round" on.close={@is_open = false}>
      <form
        on.submit={
          // allow(unchecked-edit): this only adds a round, and today's date is a suggestion.
          id = await Server.rounds.add_earlier(form)
          router.push("/rounds/{id}")
        }
      >
        <h2>"An earlier round"</h2>
        <p class="muted">
          "This is for counts that were made on paper. It will have today's tables."
        </p>
        <div class="pair">
          // Without `min`, the form would refuse a year such as 0027 with a message of its own.
          <Field label="Day" name="date" type="date" min="0001-01-01" value={today} required/>
          <label>
            "Hour"
            <select name="hour" value="9">
              for hour in 0..24 { <option value="{hour}">{hour_name(hour)}</option> }
            </select>
          </label>
        </div>
        <footer>
          <button type="button" on.click={@is_open = false}>"Cancel"</button>
          <button class="primary">"Add round"</button>
        </footer>
      </form>
    </dialog.Dialog>
  }
}
