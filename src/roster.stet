// Who belongs to the carpools, whose turn it is, and from that, the plan for any ride.
import time { Date }
import server/store
import ./names { Name }
import ./plan { Plan, RideId }
import ./rejection { Rejection }
import ./rota { Rota, RotaNames }

const max_households = 5_000
const max_pools = 200
const max_turns_per_pool = 1_000
const max_children_per_pool = 8

pub type Parents = List<Name> where 1 <= it.size <= 6

data Household { parents: Parents }
data Pool {}

// A pool's drivers on one weekday, from a date until the next Turn. With none, it has no rides.
data Turn { drivers: Rota? }

// The pool, the weekday and the first date.
type TurnKey = (Name, Int, Date)

pub data Child { pool: Name, households: Rota }
data ChildIndexes { pool: store.Index<Name> }

ChildIndexes is store.Indexes<Name, Child> {
  fn add_keys(edit self, _name: Name, child: Child) { @pool.add(child.pool) }
}

pub type Roster {
  households: store.Table<Name, Household> = store.Table(),
  pools: store.Table<Name, Pool> = store.Table(),
  turns: store.Table<TurnKey, Turn> = store.Table(),
  children: store.Table<Name, Child, store.InMemory, ChildIndexes> = store.Table(),
}

pub Roster is store.Tables

pub fn Roster.new() -> Roster { Roster {} }

// ## Changes

pub fn Roster.set_household(edit self, name: Name, parents: Parents) {
  if not @households.has(name) and @households.size() >= max_households { fail Rejection.full }
  @households.put(name, Household { parents })
}

// Sets the drivers for `first`'s weekday from that date on, and creates the pool if it's new.
pub fn Roster.set_turn(edit self, pool: Name, first: Date, drivers: RotaNames?) {
  if not @pools.has(pool) {
    if drivers is none { fail Rejection.pool }
    if @pools.size() >= max_pools { fail Rejection.full }
    @pools.insert(pool, Pool {})
  }

  key: TurnKey = (pool, first.weekday(), first)
  for later in @turns.all().under((pool, first.weekday())).from(key).keys() { @turns.remove(later) }
  if @turns.count_under(pool) >= max_turns_per_pool { fail Rejection.full }
  @turns.insert(key, Turn { drivers: drivers.map(names => Rota { names, anchor: first }) })
}

pub fn Roster.set_child(edit self, name: Name, child: Child) {
  if not @pools.has(child.pool) { fail Rejection.pool }
  if not child.households.names.all(household => @households.has(household)) {
    fail Rejection.household
  }

  is_joining = @pool_of(name) != child.pool
  if is_joining and @children.count_by(it => it.pool, child.pool) >= max_children_per_pool {
    fail Rejection.seats
  }

  @children.put(name, child)
}

// ## Working out a ride

pub fn Roster.pool_of(self, child: Name) -> Name? { @children.get(child)?.pool }

pub fn Roster.has_pool(self, pool: Name) -> Bool { @pools.has(pool) }

pub fn Roster.plan(self, ride: RideId) -> Plan {
  drivers = @drivers(ride) else return Plan { duty: :no_turn }
  var plan = Plan { duty: :driving(drivers.name_on(ride.date)) }
  for (name, child) in @children_in(ride.pool) {
    plan.riders.push(name)
    plan.parents.extend(@parents_in(child.households.name_on(ride.date)))
  }

  plan
}

// Whether the person has a child in the ride's pool, or takes turns on its weekday. Whose week it
// is doesn't matter.
pub fn Roster.is_member(self, person: Name, ride: RideId) -> Bool {
  if @drivers(ride) is some(drivers) and drivers.names.has(person) { return true }
  @children_in(ride.pool).any(((_, child)) => @is_parent(person, child))
}

fn Roster.is_parent(self, person: Name, child: Child) -> Bool {
  child.households.names.any(household => @parents_in(household).has(person))
}

fn Roster.drivers(self, ride: RideId) -> Rota? {
  weekday = ride.date.weekday()
  var begun =
    @turns.all().under((ride.pool, weekday)).through((ride.pool, weekday, ride.date)).reversed()
  (try begun.next()).value().drivers
}

fn Roster.children_in(self, pool: Name) -> List<(Name, Child)> {
  @children.all_with_key(it => it.pool, pool).to_list()
}

fn Roster.parents_in(self, household: Name) -> Parents {
  @households.get(household)?.parents else panic("a child's households are never removed")
}
