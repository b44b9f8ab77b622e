// The switches above the charts, and the choice of areas. They're kept here, so that every chart
// answers the same question.
import ../../share/choices { Choice }
import ../../share/seating { party_sizes, PartySize, WhatIf }

pub var switches = WhatIf {}
pub var family: PartySize = 4
pub var choice = Choice {}

pub fn choose_areas(ids: [Text?]) { @choice = Choice { ids: Set.of(ids) } }

pub view Controls() {
  <div class="controls">
    <label>
      <input type="checkbox" role="switch" checked={edit @switches.is_cleared}/>
      "Clear unattended belongings"
    </label>
    <label>
      <input type="checkbox" role="switch" checked={edit @switches.needs_own_table}/>
      "Parties won't share a table"
    </label>
    <div class="row family">
      <span class="muted">"A family is"</span>
      <div class="segmented">
        for size in party_sizes {
          <button
            aria-label="Family of {size}"
            aria-pressed={size == @family}
            on.click={@family = size}
          >
            "{size}"
          </button>
        }
      </div>
    </div>
  </div>
}
