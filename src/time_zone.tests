import server/scenarios
import ./main { play }
import ./helpers/accounts { signed_in }
import ./helpers/library { set_zone }

with scenarios

test "a time zone that doesn't exist is refused" {
  play(() => {
    expect set_zone(signed_in("manager"), each("Mars/Olympus", "")) fails e
      and e.message == "Choose a time zone from the list."
  })
}
