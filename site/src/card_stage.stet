// How far each table has got on a round's screen, and which tables are in sight.
import ../../share/furniture { Area }
import ../../share/seating { Tally }
import ../../src/counting { Line, ShownCount }

// A count that hasn't been saved. `seen` is the id of the one that was showing when it was begun.
pub data Picks { tally: Tally, seen: Text? }

pub type Stage =
  | uncounted
  | missed  // It's uncounted, and this person may not count it.
  | saved   // It has a count, and no picks.
  | picked
  | clashing(theirs: ShownCount)  // Someone else has counted it since the picks were begun.
  | cut_off                       // The round closed before the picks were saved.

pub fn stage_of(line: Line, picks: Picks?, may_count: Bool) -> Stage {
  match (picks, line.count) {
    (none, none) => if may_count { :uncounted } else { :missed }
    (none, some(_)) => :saved
    (some(_), _) if not may_count => :cut_off
    (some(mine), some(theirs)) if theirs.id != mine.seen => :clashing(theirs)
    (some(_), _) => :picked
  }
}

// What the screen is narrowed to. With no `area`, it's the whole library.
pub data Filter { area: Area?, hides_counted: Bool }

pub fn Filter.shows(self, line: Line, stage: Stage) -> Bool {
  match stage {
    :cut_off => true
    :saved => is_in_area(line, @area) and not @hides_counted
    :uncounted | :missed | :picked | :clashing(_) => is_in_area(line, @area)
  }
}

// None stands for the whole library, which has every table.
pub fn is_in_area(line: Line, area: Area?) -> Bool {
  line.table.area_id == (area else return true).id
}
