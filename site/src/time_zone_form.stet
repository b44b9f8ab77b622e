// Where a manager says which clock the library keeps.
import editing { Draft }
import locale
import text_search
import widgets/combobox { Option }
import widgets/toasts
import ../../src/time_zone

pub view TimeZoneForm(saved: Text?, names: List<Text>) {
  var draft = Draft.of(saved)
  var typed = ""
  live options =
    names.map(name => option_for(name)).filter(it => text_search.contains(it.label, @typed))

  <form
    class="card"
    edits={edit @draft}
    key={1}
    on.submit={
      await Server.time_zone.choose(form)
      toasts.show("The time zone has been saved.", kind: :success)
    }
  >
    <h2>"The library's clock"</h2>
    if saved is none {
      <p class="alert warning">"Rounds can't start until this is saved."</p>
    }
    <div>
      <label>
        "Time zone"
        <combobox.SelectField
          value={edit @draft}
          options={@options}
          saved={saved.map(name => option_for(name))}
          placeholder="Type a city"
          on.search={@typed = value}
        />
      </label>
    </div>
    if locale.zone_name() is some(here) and saved is none {
      <button
        type="button"
        class="link"
        on.click={
          @typed = ""
          @draft.set(here)
        }
      >
        "Use this device's, {option_for(here).label}"
      </button>
    }
    <button>"Save time zone"</button>
  </form>
}

fn option_for(name: Str) -> Option { Option { value: name, label: name.replace("_", " ") } }
