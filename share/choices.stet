// The areas that a reader has chosen for the charts.
import ./furniture { Area }
import ./seating { Room }

// With no ids, it's the whole library. The id of "No area" is none.
pub data Choice { ids: Set<Text?> = Set() }

pub fn Choice.is_whole_library(self) -> Bool { @ids.is_empty() }

pub fn Choice.includes(self, area_id: Text?) -> Bool { @is_whole_library() or @ids.has(area_id) }

// Keeps just the tables that were in the chosen areas when the room's round began.
pub fn Choice.narrow(self, take room: Room) -> Room {
  room.tables.retain(it => @includes(it.area_id))
  room
}

pub fn Choice.areas_among(self, areas: [Area]) -> List<Area> {
  areas.filter(area => @ids.has(area.id))
}

// `all` is every area, so that one that's chosen has a name even if no round on show has it.
pub data AreaMenu { all: List<Area>, on_show: Set<Text?> }

pub fn AreaMenu.offered(self, choice: Choice) -> List<Area> {
  @all.filter(area => @on_show.has(area.id) or choice.ids.has(area.id))
}
