// Wording that several screens share.
import locale
import time
import ../../share/figures { ShutOut }
import ../../share/furniture { Area, Table }
import ../../share/seating { PartySize, Tally }

pub fn day_name(date: time.Date) -> Text { locale.date(date, :full) }

pub fn table_words(listed: Table, areas: [Area]) -> Text {
  seats = listed.seats.with_noun("seat", "seats")
  if listed.area_id is none { seats } else { "{seats} · {listed.area_name(areas)}" }
}

pub fn tally_words(seats: Int, tally: Tally) -> Text {
  if tally.is_out_of_use { return "Out of use" }

  empty = seats - tally.people - tally.belongings
  if empty == seats { return "All empty" }

  var parts = List<Text>()
  if tally.people > 0 { parts.push(tally.people.with_noun("person", "people")) }
  if tally.belongings > 0 { parts.push("{tally.belongings} with belongings") }
  parts.push(if empty == 0 { "none empty" } else { "{empty} empty" })
  parts.join(", ")
}

pub table family_name(size: PartySize) -> Str {
  2    => "family of two"
  3    => "family of three"
  else => "family of four"
}

// `left_out` is the number of finished rounds that had no seats, which `shut_out` doesn't count.
pub fn shut_out_words(shut_out: ShutOut, left_out: Int, family: PartySize) -> Text {
  ShutOut { rounds, found, cleared } = shut_out
  ending: Text = match left_out {
    0 => ""
    1 => " 1 round with no seats is left out."
    else => " {left_out.with_commas()} rounds with no seats are left out."
  }

  if found == 0 {
    which = if left_out == 0 { "every round" } else { "every round that had seats" }
    return "A {family_name(family)} had a table in {which}.{ending}"
  }

  with_clearing = if cleared == found {
    Text("Clearing belongings wouldn't have changed that.")
  } else {
    "With belongings cleared, that would be {cleared}."
  }

  "A {family_name(family)} had no table in {found} of {rounds.with_noun("round", "rounds")}. {with_clearing}{ending}"
}
