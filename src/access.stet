// Who may see and do what. Queries and mutations leave every test of a user's role to these
// functions. Some of those fetch rows too, and an export reads any others itself.
import calls
import time
import extra/text_order
import server/backend { User }
import server/private_rows
import ../share/furniture { Area, no_area, Table }
import ../share/hours { Slot }
import ../share/seating { Room }
import ./roles { Role }
import ./rooms
import ./state { Count, Round, Signature, State }

// Anyone who's signed in may see the charts. These take more.
pub type Action = count | manage

pub fn may(rank: Int, action: Action) -> Bool {
  match action {
    :count => rank >= Role.staff.rank()
    :manage => rank >= Role.manager.rank()
  }
}

table refusal(action: Action) -> Str {
  :count  => "Only the library's staff can see rounds and count tables."
  :manage => "Only a manager can do that."
}

pub fn permit(rank: Int, action: Action) {
  if not may(rank, action) { fail calls.forbidden(refusal(action)) }
}

// The library's tables, in the order that staff walk past them.
pub fn listed_tables(db: State, _user: User) -> List<Table> {
  claim db.lists_just(result)

  in_order = db.tables.all().to_list().sorted_by(((_, listed)) => listed.position)
  in_order.map(((id, listed)) => listed.with_id(id))
}

// Every area in alphabetical order, and then "No area".
pub fn all_areas(db: State, _user: User) -> List<Area> {
  var areas = db.areas.all().to_list().map(((id, name)) => Area { id, name })
  text_order.sort_by(edit areas, area => area.name)
  areas + [Area { id: none, name: no_area }]
}

// The rounds of these days in order, each with its room if it's finished. Every chart is made from
// this, which names nobody.
pub fn rounds_between(
  db: State,
  _user: User,
  first: time.Date,
  last: time.Date,
) -> List<(Slot, Room?)> {
  claim every (slot, room) in result {
    slot.is_within(first, last) and rooms.has_round(db, slot, room)
  }

  claim every (id, saved) in db.rounds.entries() {
    if saved.slot.is_within(first, last) {
      any (slot, room) in result { slot == saved.slot and rooms.is_room_of(db, id, saved, room) }
    }
  }

  claim hours.is_in_order(result)

  rows = db.saved_between(first, last)
  rows.map(((id, saved)) => (saved.slot, rooms.counted_room(db, id, saved)))
}

// The areas that a day's rounds began with, whether or not they're finished.
pub fn area_ids_on(db: State, _user: User, date: time.Date) -> Set<Text?> {
  Set.of(db.saved_between(date, date).flat_map(((_, saved)) => saved.tables.map(it => it.area_id)))
}

// The latest hour comes first.
pub fn round_ids(db: State, user: User) -> List<Text> {
  permit(user.role, :count)
  db.rounds.all_by(it => it.slot).reversed().keys()
}

// Ids sort by when their rounds were started, so the open ones are among the last.
pub fn open_round_ids(db: State, user: User, now: Moment) -> List<Text> {
  permit(user.role, :count)
  var ids = List<Text>()
  for row in db.rounds.all().reversed() {
    if now >= row.value().closes_at() { break }
    if row.value().is_open(now) { ids.push(row.key()) }
  }

  ids
}

pub fn round(db: State, rank: Int, id: Str) -> Round {
  permit(rank, :count)
  db.rounds.get(id) else fail calls.not_found("That round has been deleted.")
}

pub fn may_count_in(saved: Round, rank: Int, now: Moment) -> Bool {
  may(rank, if saved.is_open(now) { :count } else { :manage })
}

pub fn round_to_count(db: State, rank: Int, now: Moment, id: Str) -> Round {
  saved = round(db, rank, id)
  if not may_count_in(saved, rank, now) {
    fail calls.forbidden("This round has closed. Only a manager can change it now.")
  }

  saved
}

// Who made a count and when, or none if the user may not know.
pub fn signature(user: User, count: Count) -> Signature? {
  claim if result is not none { user.role >= Role.staff.rank() }

  if not may(user.role, :count) { return none }
  count.signature.read(private_rows.read_as("staff"))
}
