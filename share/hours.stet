// Hours on the library's own clock.
import time

// One hour of one day, which can have one round.
pub data Slot { date: time.Date, hour: time.Hour }

pub Slot is Ordered

// Rounds are indexed by this, since a proof can follow a range of numbers, but not one of dates.
pub fn Slot.number(self) -> Int { 24 * Int(@date.day_number()) + @hour }

pub proof fn numbers_are_in_order(a: Slot, b: Slot) {
  claim (a.number() < b.number()) == (a < b) and (a.number() == b.number()) == (a == b)
}

pub fn first_of(date: time.Date) -> Int { Slot { date, hour: 0 }.number() }
pub fn last_of(date: time.Date) -> Int { Slot { date, hour: 23 }.number() }

pub spec fn Slot.is_within(self, first: time.Date, last: time.Date) -> Bool {
  first.day_number() <= @date.day_number() <= last.day_number()
}

pub spec fn is_in_order<T>(rounds: [(Slot, T)]) -> Bool {
  every j in 0..rounds.size {
    every i in 0..j { rounds[i].0.number() <= rounds[j].0.number() }
  }
}

pub fn hour_name(hour: time.Hour) -> Text {
  "{(hour + 11) % 12 + 1} {if hour < 12 { "AM" } else { "PM" }}"
}

expect [0, 9, 12, 23].map(hour => hour_name(hour)) == ["12 AM", "9 AM", "12 PM", "11 PM"]
