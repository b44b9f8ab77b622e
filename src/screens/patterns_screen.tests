// These read Patterns back, and compare it with figures that were worked out by hand.
import calls { Edit, Seen }
import test_tabs { BrowserTab, css }
import server/scenarios { wait }
import ../main { play }
import ../rounds
import ../spreadsheet
import ../tables { Details }
import ../helpers/accounts { signed_in }
import ../helpers/charts { has_overlapping_figures, table_rows }
import ../helpers/counts {
  Found, add_round, count, month_of_rounds, on_date, out_of_use, walk_round,
}
import ../helpers/library { library_of, library_with_areas, small_library, table_named }

with scenarios, test_tabs

fn all_bars(tab: BrowserTab) -> Text { tab.texts(css(".bar")).join(" ") }

fn weekday(tab: BrowserTab, number: Int) -> List<Text> {
  tab.texts(css(".week tbody tr > *"))[3 * number - 3..3 * number]
}

// The percentage that an element is drawn by.
fn share(tab: BrowserTab, selector: Str) -> F64? {
  style = try tab.attribute(css(selector), "style")
  (try style.cut_text("--share:").1).cut('%').0.trim().to_float()
}

test "an average day is made of the finished rounds in the period" {
  play(() => {
    tab = month_of_rounds().open_tab("/patterns")
    expect tab.texts(css(".caption > *")) == ["2 PM", "2 rounds", "3 PM", "1 round"]
    expect all_bars(tab) == "5.5 2 1 0 12 6 3 2"
    expect tab.is_visible(
      "A family of four had no table in 2 of 3 rounds. With belongings cleared, that would be 1."
    )
    tab.click("Clear unattended belongings")
    expect all_bars(tab) == "8 3 1.5 0.5 12 6 3 2"
    tab.click("Parties won't share a table")
    expect all_bars(tab) == "8 0.5 0 0 12 3 2 2"
    tab.click("1 week")
    expect all_bars(tab) == "6 0 0 0"
    tab.click("12 weeks")
    expect all_bars(tab) == "5.3 0.3 0 0 12 3 2 2"
  })
}

test "a bar is as tall as its average, and an hour of the week is as dark as its share" {
  play(() => {
    tab = month_of_rounds().open_tab("/patterns")

    // The tallest bar is 12, so 2 PM's 5.5 seats reach 45.8% of the way.
    expect share(tab, ".chart li:first-child .series-empty") == 45.8
    expect share(tab, ".chart li:first-child .half") == 50.0
    saturday = ".week tbody tr:nth-child(6) .heat"
    expect share(tab, saturday) == 100.0
    tab.click("Clear unattended belongings")
    expect share(tab, saturday) == 50.0
  })
}

test "each hour of the week says how often a family was shut out" {
  play(() => {
    tab = month_of_rounds().open_tab("/patterns")
    expect weekday(tab, 1) == ["Mon", "–", "–"] and weekday(tab, 2) == ["Tue", "–", "0 of 1"]
    expect weekday(tab, 6) == ["Sat", "2 of 2", "–"]
    tab.click("Clear unattended belongings")
    expect weekday(tab, 6) == ["Sat", "1 of 2", "–"]
    tab.click("Family of 3")
    expect weekday(tab, 6) == ["Sat", "0 of 2", "–"]
  })
}

test "the headline is a warning unless a family always had a table" {
  play(() => {
    tab = month_of_rounds().open_tab("/patterns")
    expect tab.is_visible(css(".finding h2.warning"))
    tab.click("Family of 2")
    expect tab.is_visible(css(".finding h2:not(.warning)"))
  })
}

test "the tables that most often had belongings come first" {
  play(() => {
    expect table_rows(month_of_rounds().open_tab("/patterns"))
      == ["Nook 2 3 33% 67% 33% 0", "Window 4 3 67% 33% 33% 0", "Oak 6 3 33% 33% 33% 0"]
  })
}

test "an average of ten or more is a whole number, and a smaller one isn't" {
  play(() => {
    manager = small_library()
    add_round(manager, "2027-02-25", 14, [(0, 0), (0, 0), (2, 0)])  // 4 6 0
    add_round(manager, "2027-02-26", 14, [(0, 0), (0, 0), (1, 0)])  // 4 6 1
    add_round(manager, "2027-02-27", 14, [(1, 0), (0, 0), (0, 0)])  // 3 6 2
    expect all_bars(manager.open_tab("/patterns")) == "11 5 3 1.7"
  })
}

test "a table that was renamed and resized has one row, as its last finished round found it" {
  play(() => {
    manager = small_library()
    add_round(manager, "2027-02-26", 14, [(0, 0), (1, 2), (2, 0)])
    change = Edit.of(Details { name: "Oak", seats: 6 }, Details { name: "Elm", seats: 8 })
    _ = manager.send(Server.tables.update(table_named(manager, "Oak").id, change))
    round = manager.send(Server.rounds.start())
    for name in ["Window", "Elm"] { count(manager, round, name, 0) }
    expect table_rows(manager.open_tab("/patterns"))
      == ["Oak 6 1 100% 100% 0% 0", "Window 4 1 0% 0% 100% 0", "Nook 2 1 0% 0% 0% 0"]

    count(manager, round, "Nook", 1)
    expect table_rows(manager.open_tab("/patterns"))
      == ["Elm 8 2 50% 50% 50% 0", "Window 4 2 0% 0% 100% 0", "Nook 2 2 50% 0% 0% 0"]
  })
}

test "a table that's removed and listed again has two rows" {
  play(() => {
    manager = library_with_areas()
    _ = walk_round(manager, [(1, 0), (0, 0), (0, 0), (0, 0), (0, 0)])
    manager.send(Server.tables.remove(Seen.of(table_named(manager, "Oak"))))
    manager.send(Server.tables.add("Oak", 4, 1, "Children"))
    wait(1h)
    _ = walk_round(manager, [(0, 0), (0, 0), (0, 0), (0, 0), (0, 0)])
    expect table_rows(manager.open_tab("/patterns")).filter(row => row.starts_with("Oak"))
      == ["Oak 4 1 100% 0% 0% 0", "Oak 4 1 0% 0% 100% 0"]
  })
}

test "a round with no seats is in no average or count, but says which tables were out of use" {
  play(() => {
    manager = small_library()
    for hour in [14, 15] {
      add_round(manager, "2027-02-20", hour, [out_of_use, out_of_use, out_of_use])
    }

    tab = manager.open_tab("/patterns")
    expect tab.is_visible("No seats in this time") and all_bars(tab) == ""
    expect table_rows(manager.open_tab("/patterns"))
      == ["Window 4 0 – – – 2", "Oak 6 0 – – – 2", "Nook 2 0 – – – 2"]

    add_round(manager, "2027-02-27", 14, [(1, 0), out_of_use, (0, 0)])  // 3 - 2
    tab.reload()
    expect tab.texts(css(".caption > *")) == ["2 PM", "1 round"] and all_bars(tab) == "5 2 1 0"
    expect tab.has_text(css(".finding"), "no table in 1 of 1 round.")
    expect tab.texts(css(".heat")) == ["1 of 1"]
    expect manager.send(Server.spreadsheet.of_rounds(4, false)).lines().size == 2
    expect table_rows(manager.open_tab("/patterns"))
      == ["Window 4 1 100% 0% 0% 2", "Nook 2 1 0% 0% 100% 2", "Oak 6 0 – – – 3"]

    shares = css(".table-uses tbody tr > :nth-child(4)")
    tab.click("Had one person")
    expect tab.texts(shares) == ["–", "0%", "100%"]
    tab.click("Had one person")
    expect tab.texts(shares) == ["100%", "0%", "–"]
  })
}

test "on a slow network, a family of two isn't given the figures for a family of four" {
  play(() => {
    tab = month_of_rounds().open_tab("/patterns")
    tab.set_network(:late_reply(1s), only: "/_calls/")
    tab.click("Family of 2")
    expect not tab.has_text(css("main"), "A family of two had no table")
    wait(2s)
    expect tab.is_visible("A family of two had a table in every round.")
  })
}

// The controls that make the page ask the server again.
table Control  | label: Str {
  two          | "Family of 2"
  three        | "Family of 3"
  four         | "Family of 4"
  own_table    | "Parties won't share a table"
  one_week     | "1 week"
  twelve_weeks | "12 weeks"
}

type Presses = List<Control> where it.size <= 4

fn findings(tab: BrowserTab) -> List<Text> { tab.texts(css("hgroup, .finding h2, section")) }

test "Patterns shows one whole answer at a time, and says so if it's to an earlier question" (
  presses: Presses,
) {
  set_time_limit(5m)
  play(() => {
    (slow, prompt) =
      (month_of_rounds().open_tab("/patterns"), signed_in("manager").open_tab("/patterns"))
    var answers: List<List<Text>> = [findings(prompt)]
    for control in presses {
      prompt.click(control.label)
      answers.push(findings(prompt))
      slow.set_network(:late_reply(1s), only: "/_calls/")
      slow.click(control.label)
      expect answers.has(findings(slow))
      expect findings(slow) == findings(prompt) or slow.is_visible("Updating…")
    }

    wait(5s)
    expect findings(slow) == findings(prompt) and not slow.is_visible("Updating…")
  })
}

test "a new library has no patterns" {
  play(() => {
    expect signed_in("manager").open_tab("/patterns").is_visible("No finished rounds in this time")
  })
}

test "the averages of a thirteen-hour day can be read on a tablet" {
  set_time_limit(2m)
  play(() => {
    manager = small_library()
    for hour in [9, 21] {
      add_round(manager, "2027-02-26", hour, [(0, 0), (6, 0), (2, 0)])
      add_round(manager, "2027-02-27", hour, [(4, 0), (6, 0), (2, 0)])
    }

    tab = manager.open_tab("/patterns")
    tab.resize(1024, 768)
    expect not has_overlapping_figures(tab)
  })
}

fn days_ago(days: Int) -> Text {
  date = on_date("2027-03-01").plus_days(-days) else panic("not a date")
  "{date}"
}

// A table of four seats is either wholly free or full.
fn free_if(is_free: Bool) -> Found {
  (if is_free { 0 } else { 4 }, 0)
}

test "an average that's rare is told from none, and no figure covers another" {
  set_time_limit(5m)
  play(() => {
    manager = library_of([("Oak", 4)])

    // These are an hour, its number of rounds, and how many of them found the table free.
    for (hour, rounds, free) in [(0, 84, 0), (1, 84, 1), (2, 21, 1), (3, 19, 1)] {
      for day in 0..rounds {
        add_round(manager, days_ago(day), hour, [free_if(day < free)])
      }
    }

    // This crowds the chart with a whole day's hours.
    add_round(manager, days_ago(1), 23, [(0, 0)])
    tab = manager.open_tab("/patterns?weeks=12")
    expect tab.texts(css(".bar")).chunks(4).map(hour => hour.join(" "))
      == ["0 0 0 0", "<0.1 <0.1 <0.1 <0.1", "0.2 0.1 <0.1 <0.1", "0.2 0.1 0.1 0.1", "4 2 1 1"]
    for width in [360, 768, 960, 1280, 1920] {
      tab.resize(width, 800)
      expect not has_overlapping_figures(tab) and not tab.overflows_horizontally(css("html"))
    }
  })
}

test "a share that's rare or nearly whole says so, and sorts between its neighbors" {
  set_time_limit(5m)
  play(() => {
    // A table's name is how many of the 300 rounds find it free. No tie would sort these rightly.
    manager = library_of([("300", 4), ("299", 4), ("3", 4), ("1", 4), ("0", 4)])
    for number in 0..300 {
      counts = [300, 299, 3, 1, 0].map(free => free_if(number < free))
      add_round(manager, days_ago(1 + number / 24), number % 24, counts)
    }

    tab = manager.open_tab("/patterns")
    shares = css(".table-uses tbody tr > :nth-child(6)")
    tab.click("Was wholly free")
    expect tab.texts(shares) == ["0%", "<1%", "1%", ">99%", "100%"]
    tab.click("Was wholly free")
    expect tab.texts(shares) == ["100%", ">99%", "1%", "<1%", "0%"]
  })
}
