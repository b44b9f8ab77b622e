// What describes a table. A form shows the message that follows each `where`.

pub const max_tables = 200
pub const max_seats = 20

pub type TableName = Text
  where not it.is_blank() and it.char_count() <= 40, "Enter a name of up to 40 characters."

pub type Seats = Int where 1 <= it <= max_seats, "A table has from 1 to 20 seats."

pub data Table { key id: Text, name: TableName, seats: Seats }
