// Every table as one round found it, which shows why a room with empty seats had no room.
import time
import ../../share/furniture { Area, has_named_area }
import ../../share/hours { hour_name }
import ../../share/seating { CountedTable, Room }
import ./table_picture { SeatKey, TablePicture }
import ./what_if
import ./words { family_name }

pub view RoomPlan(hour: time.Hour, room: Room, areas: List<Area>) {
  live is_cleared = what_if.switches.is_cleared
  live with_room = room.tables.count(it => it.parties(what_if.family, what_if.switches) > 0)
  live in_room = areas.filter(area => room.tables.any(it => it.area_id == area.id))
  live has_areas = has_named_area(@in_room)

  <section>
    <h2>
      "The room at {hour_name(hour)}" if @is_cleared { ", with belongings cleared" }
    </h2>
    <dl class="stats">
      <div><dt>"People"</dt><dd>"{room.people()}"</dd></div>
      <div>
        <dt>
          if @is_cleared { "Seats freed by clearing" } else { "Seats holding belongings" }
        </dt>
        <dd>"{room.belongings()}"</dd>
      </div>
      <div><dt>"Empty seats"</dt><dd>"{room.empty_seats(what_if.switches)}"</dd></div>
      <div>
        <dt>"Tables for a {family_name(what_if.family)}"</dt>
        <dd class.danger={@with_room == 0}>"{@with_room}"</dd>
      </div>
      if room.seats_out_of_use() > 0 {
        <div><dt>"Seats out of use"</dt><dd>"{room.seats_out_of_use()}"</dd></div>
      }
    </dl>
    for area in @in_room key area.id {
      if @has_areas { <h3>{area.name}</h3> }
      <ul class="plan">
        for counted in room.tables if counted.area_id == area.id {
          <PlannedTable counted={counted}/>
        }
      </ul>
    }
    <SeatKey/>
  </section>
}

view PlannedTable(counted: CountedTable) {
  live has_room = counted.parties(what_if.family, what_if.switches) > 0
  live belongings = if what_if.switches.is_cleared { 0 } else { counted.tally.belongings }

  <li class.has-room={@has_room} class.long={counted.seats > 8}>
    <TablePicture
      seats={counted.seats}
      people={counted.tally.people}
      belongings={@belongings}
      is_out_of_use={counted.tally.is_out_of_use}
    />
    <span class="name">{counted.name}</span>
    if @has_room { <small class="success">"Room for {what_if.family}"</small> }
    if counted.tally.is_out_of_use { <small class="muted">"Out of use"</small> }
  </li>
}
