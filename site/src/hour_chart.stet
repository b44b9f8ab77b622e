// Each hour's empty seats, beside the parties that could have sat together.
import ../../share/figures { Figures, HourFigures }

table Series | label: Str {
  empty      | "Empty seats"
  twos       | "Parties of two"
  threes     | "Parties of three"
  fours      | "Parties of four"
}

fn Series.total(self, figures: Figures) -> Int {
  match self {
    :empty => figures.empty_seats
    :twos => figures.twos
    :threes => figures.threes
    :fours => figures.fours
  }
}

// `caption` draws what goes under an hour's bars.
pub view HourChart(
  hours: List<HourFigures>,
  is_cleared: Bool,
  chosen: Int? = none,
  caption: view(HourFigures),
) {
  // The scale doesn't depend on the switch, so that the bars can be seen to grow.
  live top =
    hours.map(it => average(it, max(it.cleared.empty_seats, it.seats.ceil_div(2)))).max() else 0.0

  <figure>
    <figcaption><ChartKey is_cleared={is_cleared}/></figcaption>
    <ol class="chart">
      for hour in hours {
        <li class.chosen={hour.hour == chosen}>
          <div class="plot">
            if hour.rounds > 0 {
              <span class="half" style.--share="{average(hour, hour.seats) / @top * 50.0}%"></span>
              for series in Series.all key series {
                <Bar hour={hour} series={series} top={@top} is_cleared={is_cleared}/>
              }
            }
          </div>
          <div class="caption">caption(hour)</div>
        </li>
      }
    </ol>
  </figure>
}

view Bar(hour: HourFigures, series: Series, top: F64, is_cleared: Bool) {
  live found = series.total(hour.found)
  live shown = if is_cleared { series.total(hour.cleared) } else { @found }
  live figure = figure_text(@shown, hour.rounds)
  live words = if @shown == @found {
    "{series.label}: {@figure}"
  } else {
    "{series.label}: {@figure}, up from {figure_text(@found, hour.rounds)}"
  }

  <div
    class="bar series-{series.name}"
    class.zero={@shown == 0}
    role="img"
    aria-label={@words}
    style.--share="{(average(hour, @shown) / top * 100.0).round_to(1)}%"
  >
    <b>{@figure}</b>
    if @shown > @found {
      <span class="gain" style.--share="{100 * (@shown - @found) / @shown}%"></span>
    }
  </div>
}

view ChartKey(is_cleared: Bool) {
  <ul class="key">
    for series in Series.all key series {
      <li><span class="swatch series-{series.name}"></span>{series.label}</li>
    }
    if is_cleared {
      <li><span class="swatch gained"></span>"Gained by clearing"</li>
    }
    <li><span class="swatch dashed"></span>"Half of all seats"</li>
  </ul>
}

fn average(hour: HourFigures, total: Int) -> F64 {
  if hour.rounds == 0 { 0.0 } else { F64(total) / F64(hour.rounds) }
}

// A small average keeps a decimal, and isn't rounded to nothing, so that a zero always means that
// there was never any room.
fn figure_text(total: Int, rounds: Int) -> Text {
  if total > 0 and 20 * total < rounds { return "<0.1" }
  is_whole = total % rounds == 0 or total >= 10 * rounds
  (F64(total) / F64(rounds)).to_fixed(if is_whole { 0 } else { 1 })
}
