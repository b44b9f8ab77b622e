// A table as it looks from above, and the key to its seats.
import icons { Icon }

table Holding | label: Str {
  person      | "Person"
  belongings  | "Only belongings"
  nothing     | "Empty seat"
}

// A count doesn't say which seats were taken, so people are drawn first and then belongings. The
// seats alternate between the table's two sides.
pub view TablePicture(
  seats: Int,
  people: Int = 0,
  belongings: Int = 0,
  is_out_of_use: Bool = false,
) {
  live taken = people + belongings
  live words = if is_out_of_use {
    "{seats.with_noun("seat", "seats")} out of use"
  } else {
    "{seats - @taken} of {seats} seats empty"
  }

  <div class="table-picture" class.out-of-use={is_out_of_use} role="img" aria-label={@words}>
    <span class="top" style.grid-column-end="span {seats.ceil_div(2)}"></span>
    for seat in 0..seats {
      if is_out_of_use {
        <span class="seat"><Icon name={icons.x}/></span>
      } else {
        <Seat
          holding={
            if seat < people { :person } else if seat < @taken { :belongings } else { :nothing }
          }
        />
      }
    }
  </div>
}

view Seat(holding: Holding) {
  <span class="seat holds-{holding.name}">
    if holding is :person { <Icon name={icons.user_round}/> }
    if holding is :belongings { <Icon name={icons.backpack}/> }
  </span>
}

pub view SeatKey() {
  <ul class="key">
    for holding in Holding.all key holding { <li><Seat holding={holding}/>{holding.label}</li> }
  </ul>
}
