// What the server saves. Rows are held in memory, and each change is synced to a log on disk before
// the reply is sent. state_rules.stet has the rules that every change has to follow.
part state_rules

import time
import tzdata
import zone
import server/members
import server/private_rows { Private }
import server/saved_state
import server/store
import ../share/furniture { no_area, Seats, Table, TableName, whole_library }
import ../share/hours { Slot }
import ../share/seating { Tally }
import ./naming { name_key, table_name_key }
import ./roles { Role }

// A form shows the message that follows each `where`.
pub type UserName = Text
  where not it.is_blank() and it.char_count() <= 100, "Enter a name of up to 100 characters."

// This isn't a unique index, since accounts that were saved earlier may share a name.
pub data NameIndexes { name: store.Index<Text> }

pub NameIndexes is store.Indexes<Text, UserName> {
  fn add_keys(edit self, _id: Text, name: UserName) { @name.add(name_key(name)) }
}

pub type AreaName = Text where not it.is_blank() and it.char_count() <= 40

pub fn is_reserved_name(name: Str) -> Bool {
  name_key(name) == name_key(no_area) or name_key(name) == name_key(whole_library)
}

pub data AreaIndexes { name: store.Index<Text> }

pub AreaIndexes is store.Indexes<Text, AreaName> {
  fn add_keys(edit self, _id: Text, name: AreaName) { @name.add_unique(name_key(name)) }
}

// A table that's in the library now. Staff walk past the tables in the order of their `position`.
pub data ListedTable { name: TableName, seats: Seats, position: Int, area_id: Text? = none }

pub fn ListedTable.with_id(self, id: Str) -> Table {
  Table { id, name: @name, seats: @seats, area_id: @area_id }
}

pub data TableIndexes { name: store.Index<Text> }

pub TableIndexes is store.Indexes<Text, ListedTable> {
  fn add_keys(edit self, _id: Text, listed: ListedTable) {
    @name.add_unique(table_name_key(listed.name))
  }
}

// A round has its own copy of the tables, so that changing the furniture can't rewrite the past.
// It's from paper if its hour was over when it was added. That's saved, since the time zone may
// change.
pub data Round { slot: Slot, started_at: Moment, tables: List<Table>, is_from_paper: Bool = false }
  where not tables.is_empty()

pub fn Round.closes_at(self) -> Moment { @started_at + 1h }
pub fn Round.is_open(self, now: Moment) -> Bool { not @is_from_paper and now < @closes_at() }

pub fn Round.seats_at(self, table_id: Str) -> Seats? {
  claim if result is some(seats) {
    any it in @tables { it.id == table_id and it.seats == seats }
  } else {
    every it in @tables { it.id != table_id }
  }

  @tables.first_where(it => it.id == table_id)?.seats
}

pub data RoundIndexes { slot: store.Index<Int> }

pub RoundIndexes is store.Indexes<Text, Round> {
  fn add_keys(edit self, _id: Text, round: Round) { @slot.add_unique(round.slot.number()) }
}

pub data Signature { counter_id: Text, at: Moment }

// Each save makes a count with a new id. `replaces` is the id of the one that its counter had seen.
// The signature is private, since it shows who was at work and when.
pub data Count { id: Text, replaces: Text?, tally: Tally, signature: Private<Signature> }

pub type State {
  // By user id. Show these to others, and not email addresses.
  pub names: store.Table<Text, UserName, store.InMemory, NameIndexes> = store.Table(),
  // The id of whoever last sent each user's invitation. It stays once they've accepted. There's no
  // row for a manager who was added at start-up, or for anyone invited before senders were saved.
  pub inviters: store.Table<Text, Text> = store.Table(),
  pub tables: store.Table<Text, ListedTable, store.InMemory, TableIndexes> = store.Table(),
  // By id. Tables and rounds hold only an area's id, so a new name shows in past rounds too.
  pub areas: store.Table<Text, AreaName, store.InMemory, AreaIndexes> = store.Table(),
  pub zone_name: Text? = none,
  pub rounds: store.Table<Text, Round, store.InMemory, RoundIndexes> = store.Table(),
  pub counts: store.Table<(Text, Text), Count> = store.Table(),  // by round and table
}

pub State is store.Tables

// The hour on the library's clock, or none if its time zone hasn't been set.
pub fn State.slot_at(self, moment: Moment) -> Slot? {
  local = (try tzdata.load(try @zone_name)).to_local(moment)
  Slot { date: local.date, hour: local.time.hour }
}

// Whether the library's clock jumped over the whole of this hour, as when summer time begins.
pub fn State.skips(self, slot: Slot) -> Bool {
  clock = tzdata.load(@zone_name else "") else return false
  [0, 59].all(minute => {
    shown = time.TimeOfDay { hour: slot.hour, minute, second: 0, ms: 0 }
    clock.to_moment(zone.LocalTime { date: slot.date, time: shown }) is :skipped(_, _)
  })
}

pub fn State.round_id_for(self, slot: Slot) -> Text? {
  @rounds.find(it => it.slot, slot.number())?.0
}

// Just the rounds of these days, with their ids, from the earliest hour to the latest.
pub fn State.saved_between(self, first: time.Date, last: time.Date) -> List<(Text, Round)> {
  claim every (id, round) in result {
    identical(@rounds.row(id), some(round)) and round.slot.is_within(first, last)
  }

  claim every (id, round) in @rounds.entries() {
    if round.slot.is_within(first, last) {
      any row in result { row.0 == id }
    }
  }

  claim every j in 0..result.size {
    every i in 0..j { result[i].1.slot.number() <= result[j].1.slot.number() }
  }

  @rounds.all_by(it => it.slot).from(hours.first_of(first)).through(hours.last_of(last)).to_list()
}

// Whether these are the listed tables, each once, in its own area and in any order.
pub fn State.lists_just(self, tables: [Table]) -> Bool {
  rows = @tables.all().to_list()
  tables.size == rows.size and rows.all(((id, listed)) => tables.has(Table {
    id,
    name: listed.name,
    seats: listed.seats,
    area_id: listed.area_id,
  }))
}

// Whether there's a round for an hour that the library's clock hasn't reached.
pub fn State.has_future_round(self, now: Moment) -> Bool {
  claim if @slot_at(now) is some(reached) {
    result == any id: Text {
      @rounds.row(id) is some(it) and it.slot.number() > reached.number()
    }
  }

  current = @slot_at(now) else return @rounds.size() > 0
  from_today = @saved_between(current.date, time.Date { year: 9999, month: 12, day: 31 })
  from_today.any(((_, round)) => round.slot.number() > current.number())
}

pub const database = saved_state.Database<State>.new()

// Users sign in with an email address that they've shown is theirs. Their session is in a cookie.
pub const store_options: saved_state.Options = saved_state.Options {
  members: members.Options {
    token_transport: :cookie,
    names: :confirmed_emails,
    // So that a manager who leaves can be removed by another.
    top_role: Role.manager.rank(),
  },
}
