// Where a reader chooses the areas that the charts go by.
import locale
import text_search
import widgets/combobox { Option }
import ../../share/choices { AreaMenu, Choice }
import ../../share/furniture { Area, has_named_area, whole_library }
import ./area_options { area_value, whole_library_value }
import ./what_if

const everywhere = Option { value: whole_library_value, label: whole_library }

// `showing` is the choice that the screen's figures go by, which lags while Patterns asks again.
pub view AreaPicker(menu: AreaMenu, showing: Choice) {
  var typed = ""
  live offered = menu.offered(what_if.choice)
  live has_choice = has_named_area(@offered)
  live options = ([everywhere] + @offered.map(area => option_for(area))).filter(
    it => text_search.contains(it.label, @typed)
  )

  fn choose(picked: [Option]) {
    areas = @offered.filter(area => picked.has(option_for(area)) and not picked.has(everywhere))
    what_if.choose_areas(areas.map(area => area.id))
  }

  if @has_choice or not showing.is_whole_library() {
    <div class="area-picker">
      if @has_choice {
        <label for="areas">"Areas"</label>
        <div class="field">
          <combobox.MultiSelect
            id="areas"
            chosen={what_if.choice.areas_among(menu.all).map(area => option_for(area))}
            options={@options}
            placeholder={
              if what_if.choice.is_whole_library() { whole_library } else { "Add an area" }
            }
            on.search={@typed = value}
            on.change={choose(value)}
          />
        </div>
      }
      <p class="showing">"Showing {choice_words(showing, menu.all)}"</p>
    </div>
  }
}

fn option_for(area: Area) -> Option { Option { value: area_value(area), label: area.name } }

fn choice_words(choice: Choice, areas: [Area]) -> Text {
  if choice.is_whole_library() { return "the whole library" }
  locale.list(choice.areas_among(areas).map(area => area.name))
}
