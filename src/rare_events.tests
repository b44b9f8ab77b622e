// In Patterns, a zero means never, and "100%" means every round.
import test_tabs { css }
import server/scenarios
import ./main { play }
import ./helpers/charts { has_overlapping_figures }
import ./helpers/counts { Found, add_round, on_date }
import ./helpers/library { library_of }

with scenarios, test_tabs

fn days_ago(days: Int) -> Text {
  date = on_date("2027-03-01").plus_days(-days) else panic("not a date")
  "{date}"
}

// A table of four seats is either wholly free or full.
fn free_if(is_free: Bool) -> Found {
  (if is_free { 0 } else { 4 }, 0)
}

test "an average that's rare is told from none, and no figure covers another" {
  set_time_limit(5m)
  play(() => {
    manager = library_of([("Oak", 4)])

    // These are an hour, its number of rounds, and how many of them found the table free.
    for (hour, rounds, free) in [(0, 84, 0), (1, 84, 1), (2, 21, 1), (3, 19, 1)] {
      for day in 0..rounds {
        add_round(manager, days_ago(day), hour, [free_if(day < free)])
      }
    }

    // This crowds the chart with a whole day's hours.
    add_round(manager, days_ago(1), 23, [(0, 0)])
    tab = manager.open_tab("/patterns?weeks=12")
    expect tab.texts(css(".bar")).chunks(4).map(hour => hour.join(" "))
      == ["0 0 0 0", "<0.1 <0.1 <0.1 <0.1", "0.2 0.1 <0.1 <0.1", "0.2 0.1 0.1 0.1", "4 2 1 1"]
    for width in [360, 768, 960, 1280, 1920] {
      tab.resize(width, 800)
      expect not has_overlapping_figures(tab) and not tab.overflows_horizontally(css("html"))
    }
  })
}

test "a share that's rare or nearly whole says so, and sorts between its neighbors" {
  set_time_limit(5m)
  play(() => {
    // A table's name is how many of the 300 rounds find it free. No tie would sort these rightly.
    manager = library_of([("300", 4), ("299", 4), ("3", 4), ("1", 4), ("0", 4)])
    for number in 0..300 {
      counts = [300, 299, 3, 1, 0].map(free => free_if(number < free))
      add_round(manager, days_ago(1 + number / 24), number % 24, counts)
    }

    tab = manager.open_tab("/patterns")
    shares = css(".table-uses tbody tr > :nth-child(6)")
    tab.click("Was wholly free")
    expect tab.texts(shares) == ["0%", "<1%", "1%", ">99%", "100%"]
    tab.click("Was wholly free")
    expect tab.texts(shares) == ["100%", ">99%", "1%", "<1%", "0%"]
  })
}
