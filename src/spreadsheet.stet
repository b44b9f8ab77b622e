// The charts' figures as a CSV file, with a row for each finished round that had seats in the
// chosen areas.
import csv
import extra/text_order
import server/backend { Now, User }
import ../share/choices { Choice }
import ../share/figures
import ../share/furniture { Area, whole_library }
import ../share/seating { party_sizes, Room, WhatIf }
import ./access
import ./patterns { Weeks }
import ./state { State }

const figure_titles: List<Text> = ["Empty seats", "Parties of 2", "Parties of 3", "Parties of 4"]

// Each row says whether parties would share a table, since that changes what its figures mean.
export query of_rounds(
  user: User,
  db: State,
  now: Now,
  weeks: Weeks,
  needs_own_table: Bool,
  choice: Choice = Choice {},
) -> Text {
  titles: List<Text> = ["Date", "Hour", "Seats", "People", "Belongings", "Tables shared"]
  cleared_titles = figure_titles.map(title => "{title} if cleared")
  areas = areas_cell(choice, access.all_areas(db, user))
  var sheet = csv.Writer.for_people(',')
  sheet.write_row(titles + figure_titles + cleared_titles + ["Areas", "Seats out of use"])
  finished = patterns.narrowed(patterns.finished_rounds(db, user, now, weeks), choice)
  for (slot, room) in figures.charted(finished).rounds {
    var row: List<Text> = ["{slot.date}"]
    for number in [Int(slot.hour), room.seats(), room.people(), room.belongings()] {
      row.push("{number}")
    }

    row.push(if needs_own_table { "no" } else { "yes" })
    for is_cleared in [false, true] {
      row.append(figure_cells(room, WhatIf { is_cleared, needs_own_table }))
    }

    sheet.write_row(row + [areas, "{room.seats_out_of_use()}"])
  }

  sheet.take_text()
}

fn areas_cell(choice: Choice, areas: [Area]) -> Text {
  if choice.is_whole_library() { return whole_library }
  var chosen = choice.areas_among(areas)
  text_order.sort_by(edit chosen, area => area.name)
  chosen.map(area => area.name).join("; ")
}

fn figure_cells(room: Room, what_if: WhatIf) -> List<Text> {
  numbers = [room.empty_seats(what_if)] + party_sizes.map(size => room.parties(size, what_if))
  numbers.map(number => "{number}")
}
