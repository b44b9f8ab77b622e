// What describes a table. A form shows the message that follows each `where`.

pub const max_tables = 200
pub const max_seats = 20

pub type TableName = Text
  where not it.is_blank() and it.char_count() <= 40, "Enter a name of up to 40 characters."

pub type Seats = Int where 1 <= it <= max_seats, "A table has from 1 to 20 seats."

pub data Table { key id: Text, name: TableName, seats: Seats, area_id: Text? = none }

// No area may be given either of these names.
pub const no_area = "No area"
pub const whole_library = "Whole library"

// The id is none for "No area".
pub data Area { id: Text?, name: Text }

// Whether there's any area here but "No area".
pub fn has_named_area(areas: [Area]) -> Bool { areas.any(area => area.id is not none) }

// It's blank for a table that has no area.
pub fn Table.area_name(self, areas: [Area]) -> Text {
  if @area_id is none { "" } else { areas.first_where(it => it.id == @area_id)?.name else "" }
}

// Returns the tables with one of them put just ahead of another. It goes last if that isn't there.
pub fn moved(tables: [Table], id: Str, before: Text?) -> List<Table> {
  others = tables.filter(it => it.id != id)
  place = others.find_where(it => it.id == before) else others.size
  others[..place] + tables.filter(it => it.id == id) + others[place..]
}
