// The manager's list of the library's tables.
import calls { Edit, Seen }
import server/backend { Tx, User }
import ../share/furniture { max_tables, Seats, Table, TableName }
import ./access
import ./areas
import ./naming { table_name_key, tidied }
import ./state { ListedTable, State }

pub type HowMany = Int where 1 <= it <= max_tables, "Add from 1 to 200 tables."

// `area` is an area's name, or is blank.
pub data Details { name: TableName, seats: Seats, area: Text = "" }

export query list(user: User, db: State) -> List<Table> {
  access.permit(user.role, :manage)
  access.listed_tables(db, user)
}

// Several tables that are added at once are numbered, as in "Window 1" and "Window 2".
export mutation add(
  edit db: State,
  edit tx: Tx,
  name: TableName,
  seats: Seats,
  how_many: HowMany,
  area: Text = "",
) {
  access.permit(tx.role, :manage)
  if db.tables.size() + how_many > max_tables {
    fail calls.invalid("A library can list up to {max_tables} tables.", field: "how_many")
  }

  area_id = areas.find_or_add(edit db, edit tx, area)
  first_position = (db.tables.all().map(row => row.value().position).max() else 0) + 1
  for added in 0..how_many {
    wanted = if how_many == 1 { Text(name) } else { with_next_number(db, tidied(name)) }
    id = tx.new_id()
    listed = ListedTable {
      name: free_name(db, id, wanted),
      seats,
      position: first_position + added,
      area_id,
    }

    db.tables.insert(id, listed)
  }
}

export mutation update(edit db: State, edit tx: Tx, id: Text, change: Edit<Details>) -> Details {
  // Moving a table to another area changes nothing about a round that has begun.
  claim identical(db.rounds, old db.rounds) and identical(db.counts, old db.counts)

  access.permit(tx.role, :manage)
  saved = listed_table(db, id)
  shown = Details { name: saved.name, seats: saved.seats, area: areas.name_of(db, saved.area_id) }
  Details { name: typed, seats, area } = change.over(shown)
  name = free_name(db, id, typed)
  area_id = areas.find_or_add(edit db, edit tx, area)
  db.tables.put(id, ListedTable { name, seats, position: saved.position, area_id })
  Details { name, seats, area: areas.name_of(db, area_id) }
}

// Each round has its own copy of the tables, so those that have begun keep this one.
export mutation remove(edit db: State, edit tx: Tx, seen: Seen<Table>) {
  access.permit(tx.role, :manage)
  id = seen.value.id
  saved = listed_table(db, id)
  seen.check_unchanged(saved.with_id(id))
  db.tables.remove(id)
}

// Puts a table just ahead of another in the walking order, or else last.
export mutation move(user: User, edit db: State, edit tx: Tx, id: Text, before: Text?) {
  access.permit(tx.role, :manage)
  _ = listed_table(db, id)
  for position, placed in furniture.moved(access.listed_tables(db, user), id, before) {
    _ = db.tables.update(placed.id, listed => { listed.position = position })
  }
}

fn listed_table(db: State, id: Str) -> ListedTable {
  db.tables.get(id) else fail calls.not_found("That table has been removed.")
}

fn id_by_name(db: State, name: Str) -> Text? {
  db.tables.find(it => it.name, table_name_key(name))?.0
}

// Tidies a name for the table with this id, and refuses it if another table has it.
fn free_name(db: State, id: Str, wanted: Str) -> TableName {
  name = TableName.of(tidied(wanted))
    else fail calls.invalid("Enter a name of up to 40 characters, with its number.", field: "name")
  if id_by_name(db, name) is some(other_id) and other_id != id {
    fail calls.invalid("There's already a table called {name}.", field: "name")
  }

  name
}

fn with_next_number(db: State, name: Str) -> Text {
  var number = 1
  while id_by_name(db, "{name} {number}") is not none { number += 1 }
  "{name} {number}"
}
