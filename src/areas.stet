// The parts of the library. An area is made when a table is first given its name, and then stays.
import calls { Edit }
import server/backend { Tx, User }
import ../share/furniture { Area }
import ./access
import ./naming { name_key, tidied }
import ./state { AreaName, is_reserved_name, State }

export query list(user: User, db: State) -> List<Area> {
  access.permit(user.role, :manage)
  access.all_areas(db, user).filter(area => area.id is not none)
}

export mutation rename(edit db: State, edit tx: Tx, id: Text, change: Edit<Text>) -> Text {
  access.permit(tx.role, :manage)
  saved = db.areas.get(id) else fail calls.not_found()
  name = allowed_name(change.over(saved))
  if id_by_name(db, name) is some(other_id) and other_id != id {
    fail calls.invalid("There's already an area called {name_of(db, other_id)}.")
  }

  db.areas.put(id, name)
  name
}

// Returns the id of the area that has this name, which is added if there's none. A blank name
// means no area.
pub fn find_or_add(edit db: State, edit tx: Tx, typed: Str) -> Text? {
  if tidied(typed).is_empty() { return none }
  if id_by_name(db, typed) is some(id) { return id }
  id = tx.new_id()
  db.areas.insert(id, allowed_name(typed, field: "area"))
  id
}

// It's blank for no area.
pub fn name_of(db: State, area_id: Text?) -> Text {
  db.areas.get(area_id else return "") else panic("an area is never removed")
}

fn id_by_name(db: State, name: Str) -> Text? { db.areas.find(it => it.name, name_key(name))?.0 }

fn allowed_name(typed: Str, field: Str? = none) -> AreaName {
  name = AreaName.of(tidied(typed))
    else fail calls.invalid("Enter an area's name of up to 40 characters.", field: field)
  if is_reserved_name(name) {
    fail calls.invalid("An area can't be called {name}.", field: field)
  }

  name
}
