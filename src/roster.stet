// Who belongs to the carpools.
import server/store
import ./names { Name }
import ./rejection { Rejection }

const max_households = 5_000

pub type Parents = List<Name> where 1 <= it.size <= 6

data Household { parents: Parents }

pub type Roster { households: store.Table<Name, Household> = store.Table() }

pub Roster is store.Tables

pub fn Roster.new() -> Roster { Roster {} }

pub fn Roster.set_household(edit self, name: Name, parents: Parents) {
  if not @households.has(name) and @households.size() >= max_households { fail Rejection.full }
  @households.put(name, Household { parents })
}
