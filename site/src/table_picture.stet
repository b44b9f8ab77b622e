// A table as it looks from above, and the key to its seats.
import icons { Icon }

table Holding | label: Str {
  person      | "Person"
  belongings  | "Only belongings"
  nothing     | "Empty seat"
}

// A count doesn't say which seats were taken, so people are drawn first and then belongings. The
// seats alternate between the table's two sides.
pub view TablePicture(seats: Int, people: Int = 0, belongings: Int = 0) {
  live taken = people + belongings

  <div class="table-picture" role="img" aria-label="{seats - @taken} of {seats} seats empty">
    <span class="top" style.grid-column-end="span {seats.ceil_div(2)}"></span>
    for seat in 0..seats {
      <Seat
        holding={
          if seat < people { :person } else if seat < @taken { :belongings } else { :nothing }
        }
      />
    }
  </div>
}

view Seat(holding: Holding) {
  <span class="seat holds-{holding.name}">
    if holding is :person { <Icon name={icons.user_round}/> }
    if holding is :belongings { <Icon name={icons.backpack}/> }
  </span>
}

pub view SeatKey() {
  <ul class="key">
    for holding in Holding.all key holding { <li><Seat holding={holding}/>{holding.label}</li> }
  </ul>
}
