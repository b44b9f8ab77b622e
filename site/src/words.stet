// Wording that several screens share.
import locale
import time
import ../../share/seating { Tally }

pub fn day_name(date: time.Date) -> Text { locale.date(date, :full) }

pub fn tally_words(seats: Int, tally: Tally) -> Text {
  empty = seats - tally.people - tally.belongings
  if empty == seats { return "All empty" }

  var parts = List<Text>()
  if tally.people > 0 { parts.push(tally.people.with_noun("person", "people")) }
  if tally.belongings > 0 { parts.push("{tally.belongings} with belongings") }
  parts.push(if empty == 0 { "none empty" } else { "{empty} empty" })
  parts.join(", ")
}
