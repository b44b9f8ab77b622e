// The charts' figures as a CSV file, with a row for each finished round that had seats.
import csv
import server/backend { Now, User }
import ../share/seating { party_sizes, Room, WhatIf }
import ./patterns { Weeks }
import ./state { State }

const figure_titles: List<Text> = ["Empty seats", "Parties of 2", "Parties of 3", "Parties of 4"]

// Each row says whether parties would share a table, since that changes what its figures mean.
export query of_rounds(
  user: User,
  db: State,
  now: Now,
  weeks: Weeks,
  needs_own_table: Bool,
) -> Text {
  titles: List<Text> = ["Date", "Hour", "Seats", "People", "Belongings", "Tables shared"]
  var sheet = csv.Writer.for_people(',')
  sheet.write_row(titles + figure_titles + figure_titles.map(title => "{title} if cleared"))
  for round in patterns.finished_rounds(db, user, now, weeks) {
    (slot, room) = round
    if not room.has_seats() { continue }
    var row: List<Text> = ["{slot.date}"]
    for number in [Int(slot.hour), room.seats(), room.people(), room.belongings()] {
      row.push("{number}")
    }

    row.push(if needs_own_table { "no" } else { "yes" })
    for is_cleared in [false, true] {
      row.append(figures(room, WhatIf { is_cleared, needs_own_table }))
    }

    sheet.write_row(row)
  }

  sheet.take_text()
}

fn figures(room: Room, what_if: WhatIf) -> List<Text> {
  numbers = [room.empty_seats(what_if)] + party_sizes.map(size => room.parties(size, what_if))
  numbers.map(number => "{number}")
}
