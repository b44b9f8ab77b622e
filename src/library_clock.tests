// Hours and days go by the library's clock. Most other scenes keep UTC, where that doesn't show.
import test_tabs { css }
import time
import tzdata
import server/scenarios { TestClient, move_clock, wait }
import ./counting
import ./day
import ./main { play }
import ./rounds
import ./spreadsheet
import ./time_zone
import ./helpers/accounts { invited, signed_in }
import ./helpers/counts { Found, add_round, count, delete_round, on_date, walk_round }
import ./helpers/library { set_zone, small_library }

with scenarios

// Sets up the small library in this time zone, skips ahead to this moment, and returns the manager.
fn library_at(zone_name: Str, moment: Str) -> TestClient {
  set_zone(small_library(), zone_name)
  move_clock((time.parse(moment) else panic("not a moment")) - Clock.now())
  signed_in("manager")
}

const one_at_each: List<Found> = [(1, 0), (1, 0), (1, 0)]

// The date and hour of each row in the last week's CSV file.
fn week_of_rounds(client: TestClient) -> List<Text> {
  rows = client.send(Server.spreadsheet.of_rounds(1, false))
  rows.lines()[1..].map(row => row.split(',').list()[..2].join(" "))
}

test "today is the library's, whether UTC is a day ahead of it or a day behind" with test_tabs {
  play(() => {
    (zone_name, moment, day, hour) = each(
      ("Pacific/Honolulu", "2027-03-01T16:00:00-10:00", "Monday, March 1, 2027", "4 PM"),
      ("Pacific/Auckland", "2027-03-02T10:00:00+13:00", "Tuesday, March 2, 2027", "10 AM"),
    )
    manager = library_at(zone_name, moment)
    _ = walk_round(manager, one_at_each)
    tab = manager.open_tab("/")
    expect tab.texts(css("hgroup > *")) == ["Today", day] and tab.is_disabled("Later day")
    expect tab.is_visible("The room at {hour}")
    tab.click("Patterns")
    expect tab.texts(css(".caption > *")) == [hour, "1 round"]
  })
}

test "the hour, the day and the week turn at midnight on a clock that's off UTC's hours" {
  play(() => {
    (zone_name, offset) =
      each(("Asia/Kolkata", "+05:30"), ("Asia/Kathmandu", "+05:45"), ("America/St_Johns", "-03:30"))
    manager = library_at(zone_name, "2027-03-01T23:01:00{offset}")
    add_round(manager, "2027-02-23", 12, [(0, 0), (0, 0), (0, 0)])
    first = walk_round(manager, one_at_each)
    wait(58m)
    expect manager.send(Server.rounds.start()) == first
    expect manager.send(Server.day.rounds_on(none))?.date == on_date("2027-03-01")
    expect week_of_rounds(manager) == ["2027-02-23 12", "2027-03-01 23"]

    wait(1m)
    _ = walk_round(manager, one_at_each)
    expect manager.send(Server.day.rounds_on(none))?.date == on_date("2027-03-02")
    expect week_of_rounds(manager) == ["2027-03-01 23", "2027-03-02 0"]
  })
}

test "when summer time begins, an hour is skipped, and a round still has its 60 minutes" {
  play(() => {
    manager = library_at("America/New_York", "2027-03-14T01:50:00-05:00")
    (ann, _) = invited("ann", :staff)
    first = walk_round(ann, one_at_each)
    wait(59m)  // It's 3:49 now.
    count(ann, first, "Oak", 2)
    _ = walk_round(ann, one_at_each)
    wait(1m)
    expect count(ann, first, "Oak", 3) fails e and e.message.starts_with("This round has closed.")
    expect week_of_rounds(manager) == ["2027-03-14 1", "2027-03-14 3"]
  })
}

test "the hour that summer time skipped can't be given a round from paper" {
  play(() => {
    manager = library_at("America/New_York", "2027-03-15T09:00:00-04:00")
    expect manager.send(Server.rounds.add_earlier(on_date("2027-03-14"), 2)) fails e
      and e.message == "The clocks went forward that day, and skipped that hour."
  })
}

test "a round from paper can have just the hours that the library's clock showed" {
  set_time_limit(2m)
  play(() => {
    (zone_name, day) = each(
      ("Europe/Berlin", "2026-03-29"),
      ("Europe/Berlin", "2026-10-25"),        // An hour came twice.
      ("America/Santiago", "2026-09-06"),     // The day began at 1:00.
      ("Australia/Lord_Howe", "2026-10-04"),  // 2:00 became 2:30.
      ("Pacific/Chatham", "2026-09-27"),      // 2:45 became 3:45.
      ("Antarctica/Troll", "2026-03-29"),     // Two hours were skipped.
      ("Pacific/Apia", "2011-12-30"),         // The whole day was.
    )
    (manager, date) = (library_at(zone_name, "{day}T00:00:00Z"), on_date(day))
    move_clock(72h)  // The day is then over, but not too old for a round.

    // This watches the clock, a minute at a time, from the day before to the day after.
    clock = tzdata.load(zone_name) else panic("not a zone")
    midnight = time.parse("{day}T00:00:00Z") else panic("not a moment")
    seen = List.filled_by(3 * 24 * 60, minute => clock.to_local(midnight - 24h + 1m * minute))
    for hour in 0..24 {
      reply = manager.post_call(Server.rounds.add_earlier(date, hour))
      was_shown = seen.any(it => it.date == date and it.time.hour == hour)
      expect reply.status() == if was_shown { 200 } else { 400 }
      expect was_shown or reply.contains("skipped that hour")
    }
  })
}

const too_old = "That's a year or more ago. Check the year."

test "a round from paper may be 364 of the library's days old, and no more" with test_tabs {
  play(() => {
    manager = library_at("Pacific/Auckland", "2027-03-01T10:00:00+13:00")  // February 28 in UTC
    tab = manager.open_tab("/rounds")
    tab.click("Add an earlier round")
    tab.type("Hour", "2 PM")
    for day in ["2026-03-01", "0027-03-01"] {
      tab.type("Day", day)
      tab.click("Add round")
      expect tab.is_visible(too_old) and tab.value("Day") == day and tab.value("Hour") == "14"
    }

    tab.type("Day", "2026-03-02")
    tab.click("Add round")
    tab.visit("/rounds")
    expect tab.texts(css(".row-link")) == ["Mar 2, 2026, 2 PM"]
  })
}

test "a round that's over a year old can still be seen, corrected and deleted" with test_tabs {
  play(() => {
    round = walk_round(small_library(), one_at_each)
    move_clock(24h * 400)
    manager = signed_in("manager")
    expect manager.open_tab("/rounds").texts(css(".row-link")) == ["Mar 1, 2027, 9 AM"]
    count(manager, round, "Oak", 6)
    expect manager.open_tab("/?date=2027-03-01").texts(css(".bar")) == ["4", "1", "1", "0"]

    delete_round(manager, round)
    expect manager.open_tab("/rounds").is_visible("No rounds yet.")
  })
}

test "when summer time ends, the hour that comes twice has one round, which closes as usual" {
  play(() => {
    manager = library_at("Australia/Adelaide", "2027-04-04T02:10:00+10:30")
    (ann, _) = invited("ann", :staff)
    first = walk_round(ann, one_at_each)
    wait(1h)  // It's 2:10 again.
    expect ann.send(Server.rounds.start()) == first
    expect count(ann, first, "Oak", 3) fails e and e.message.starts_with("This round has closed.")
    wait(50m)
    _ = walk_round(ann, one_at_each)
    expect week_of_rounds(manager) == ["2027-04-04 2", "2027-04-04 3"]
  })
}

test "a week is seven of the library's days, even if the clocks changed in it" {
  play(() => {
    // Six times 24 hours ago, it was still Monday the 8th.
    manager = library_at("America/New_York", "2027-03-15T00:30:00-04:00")
    for date in ["2027-03-08", "2027-03-09"] {
      add_round(manager, date, 23, [(0, 0), (0, 0), (0, 0)])
    }

    expect week_of_rounds(manager) == ["2027-03-09 23"]
  })
}

test "a new time zone moves no round, and is refused while it would put one in the future" {
  play(() => {
    manager = small_library()
    _ = walk_round(manager, one_at_each)
    expect set_zone(manager, "Atlantic/Azores") fails e  // It's 8 AM there.
      and e.message.starts_with("The latest round's hour hasn't come yet in that time zone.")
    expect manager.send(Server.time_zone.chosen()) == "UTC"

    wait(1h)
    for zone_name in ["Atlantic/Azores", "Europe/Berlin"] { set_zone(manager, zone_name) }
    _ = walk_round(manager, one_at_each)
    expect week_of_rounds(manager) == ["2027-03-01 9", "2027-03-01 11"]
  })
}

type Minutes = Int where 0 <= it <= 70
type ZoneIndex = Int where 0 <= it < 4
type Event = start | from_paper(hour: time.Hour) | new_zone(ZoneIndex) | pass(Minutes)
type Events = List<Event> where it.size <= 6

const zone_names: List<Text> = ["Atlantic/Azores", "UTC", "Europe/Berlin", "Asia/Kolkata"]

test "staff are asked to join just the rounds that were begun for their own hour, for 60 minutes" (
  events: Events,
) with test_tabs {
  set_time_limit(5m)
  play(() => {
    (manager, (ann, _)) = (small_library(), invited("ann", :staff))
    var minutes_left = Map<Text, Int>()
    for event in events {
      match event {
        :start => _ = minutes_left.get_or_insert(ann.send(Server.rounds.start()), 60)
        :from_paper(hour) => {
          now = (ann.send(Server.rounds.desk()) else panic("not set up")).slot
          id = manager.send(Server.rounds.add_earlier(now.date, hour)) catch _ { continue }
          minutes_left[id] = if hour == now.hour { 60 } else { 0 }
        }
        :new_zone(at) => set_zone(manager, zone_names[at]) catch _ { continue }
        :pass(minutes) => {
          wait(1m * minutes)
          for _, edit left in minutes_left { left -= minutes }
        }
      }
    }

    tab = ann.open_tab("/rounds")
    for id, left in minutes_left {
      expect tab.is_visible(css("a[href='/rounds/{id}']", text: "Join in")) == (left > 0)
      expect ann.send(Server.counting.sheet_for(id)).may_count == (left > 0)
    }
  })
}
