// Who belongs to the carpools, and whose turn it is. This file has the tables, and the edits and
// lookups that need no rule. Each part has one subject.
part roster_families, roster_turns, roster_plan, roster_members, roster_away, roster_sweep

import time { Date }
import server/store
import ./names { Name }
import ./plan { Duty, Plan, RideId }
import ./rejection { Rejection }
import ./rota { Rota, RotaNames }

pub type Parents = List<Name> where 1 <= it.size <= 6

data Household { parents: Parents }
data Mark {}  // The row of a table whose keys say all that there is to say.

// A pool's drivers on one weekday, from a date until the next Turn. With none, it has no rides.
data Turn { drivers: Rota? }

// The pool, the weekday and the first date.
type TurnKey = (Name, Int, Date)
type Turns = store.Table<TurnKey, Turn>

pub data Child { pool: Name, households: Rota }
data ChildIndexes { pool: store.Index<Name> }

ChildIndexes is store.Indexes<Name, Child> {
  fn add_keys(edit self, _name: Name, child: Child) { @pool.add(child.pool) }
}

// A child who has left, whose name is kept for these households while `last_noted` isn't over.
data Leaver { households: RotaNames, last_noted: Date }
data LeaverIndexes { last_noted: store.Index<Date> }

LeaverIndexes is store.Indexes<Name, Leaver> {
  fn add_keys(edit self, _name: Name, leaver: Leaver) { @last_noted.add(leaver.last_noted) }
}

pub type Roster {
  households: store.Table<Name, Household> = store.Table(),
  pools: store.Table<Name, Mark> = store.Table(),
  turns: store.Table<TurnKey, Turn> = store.Table(),
  children: store.Table<Name, Child, store.InMemory, ChildIndexes> = store.Table(),
  holidays: store.Table<Date, Mark> = store.Table(),
  away: store.Table<(Date, Name), Mark> = store.Table(),
  absences: store.Table<(Date, Name), Mark> = store.Table(),
  people: store.Table<Name, Mark> = store.Table(),  // Everyone who has a token.
  leavers: store.Table<Name, Leaver, store.InMemory, LeaverIndexes> = store.Table(),
  pub readonly organizer: Name? = none,  // Each start saves one before it answers anyone.
}

pub Roster is store.Tables

pub fn Roster.new() -> Roster { Roster {} }

// Every turn is for a pool that exists.
pub spec fn Roster.is_valid(self) -> Bool {
  every key: TurnKey {
    if @turns.row(key) is not none { @pools.row(key.0) is not none }
  }
}

// Whether all that the organizer keeps is as it was in `before`.
pub spec fn Roster.has_same_setup(self, before: Roster) -> Bool {
  identical(self, Roster { ..before, away: @away, absences: @absences })
}

pub fn Roster.set_people(edit self, people: [Name], organizer: Name) {
  claim every person: Name { @has_token(person) == people.has(person) }
  claim identical(self, Roster { ..old self, people: @people, organizer })

  @organizer = organizer
  @people.clear()
  for person in people { @people.put(person, Mark {}) }
}

pub fn Roster.set_holiday(edit self, date: Date, is_holiday: Bool) {
  claim (@holidays.row(date) is not none) == is_holiday
  claim @holidays.differs_only_at(old @holidays, date)
  claim identical(self, Roster { ..old self, holidays: @holidays })

  if is_holiday { @holidays.put(date, Mark {}) } else { @holidays.remove(date) }
}

pub fn Roster.set_away(edit self, person: Name, date: Date, is_away: Bool) {
  claim (@away.row((date, person)) is not none) == is_away
  claim @away.differs_only_at(old @away, (date, person))
  claim every ride: RideId, substitute: Name? {
    @has_same_plan(old self, ride, substitute)
      or (ride.date == date and (old self).duty(ride, substitute).holder() == person)
  }

  claim identical(self, Roster { ..old self, away: @away })

  if is_away { @away.put((date, person), Mark {}) } else { @away.remove((date, person)) }
}

pub fn Roster.set_absent(edit self, child: Name, date: Date, is_absent: Bool) {
  claim (@absences.row((date, child)) is not none) == is_absent
  claim @absences.differs_only_at(old @absences, (date, child))
  claim every ride: RideId, substitute: Name? {
    @has_same_plan(old self, ride, substitute)
      or (ride.date == date and @pool_of(child) == ride.pool)
  }

  claim identical(self, Roster { ..old self, absences: @absences })

  if is_absent { @absences.put((date, child), Mark {}) } else { @absences.remove((date, child)) }
}

pub fn Roster.pool_names(self) -> List<Name> {
  claim every pool: Name { result.has(pool) == @has_pool(pool) }

  @pools.all().keys()
}

pub fn Roster.has_pool(self, pool: Name) -> Bool { @pools.has(pool) }

pub fn Roster.is_organizer(self, person: Name) -> Bool { @organizer == person }

pub fn Roster.has_token(self, person: Name) -> Bool { @people.has(person) }

pub fn Roster.people_with_tokens(self) -> Set<Name> { Set.of(@people.all().keys()) }

pub fn Roster.check_people(self, names: [Name]) {
  if not names.all(name => @has_token(name)) { fail Rejection.person }
}

pub fn Roster.is_away(self, person: Name, date: Date) -> Bool { @away.has((date, person)) }

pub fn Roster.is_absent(self, child: Name, date: Date) -> Bool { @absences.has((date, child)) }
