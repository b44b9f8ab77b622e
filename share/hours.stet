// Hours on the library's own clock.
import time

// One hour of one day, which can have one round.
pub data Slot { date: time.Date, hour: time.Hour }

pub Slot is Ordered

pub fn hour_name(hour: time.Hour) -> Text {
  "{(hour + 11) % 12 + 1} {if hour < 12 { "AM" } else { "PM" }}"
}

expect [0, 9, 12, 23].map(hour => hour_name(hour)) == ["12 AM", "9 AM", "12 PM", "11 PM"]
