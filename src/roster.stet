// Who belongs to the carpools, whose turn it is, and from that, the plan for any ride.
part roster_turns, roster_sweep

import time { Date }
import server/store
import ./names { Name }
import ./plan { Duty, Plan, RideId }
import ./rejection { Rejection }
import ./rota { Rota, RotaNames }

const max_households = 5_000
const max_pools = 200
const max_turns_per_pool = 1_000
const max_children_per_pool = 8

pub type Parents = List<Name> where 1 <= it.size <= 6

data Household { parents: Parents }
data Mark {}  // The row of a table whose keys say all that there is to say.

// A pool's drivers on one weekday, from a date until the next Turn. With none, it has no rides.
data Turn { drivers: Rota? }

// The pool, the weekday and the first date.
type TurnKey = (Name, Int, Date)
type Turns = store.Table<TurnKey, Turn>

pub data Child { pool: Name, households: Rota }
data ChildIndexes { pool: store.Index<Name> }

ChildIndexes is store.Indexes<Name, Child> {
  fn add_keys(edit self, _name: Name, child: Child) { @pool.add(child.pool) }
}

// A child who has left, whose name is kept for these households while `last_noted` isn't over.
data Leaver { households: RotaNames, last_noted: Date }
data LeaverIndexes { last_noted: store.Index<Date> }

LeaverIndexes is store.Indexes<Name, Leaver> {
  fn add_keys(edit self, _name: Name, leaver: Leaver) { @last_noted.add(leaver.last_noted) }
}

pub type Roster {
  households: store.Table<Name, Household> = store.Table(),
  pools: store.Table<Name, Mark> = store.Table(),
  turns: store.Table<TurnKey, Turn> = store.Table(),
  children: store.Table<Name, Child, store.InMemory, ChildIndexes> = store.Table(),
  holidays: store.Table<Date, Mark> = store.Table(),
  away: store.Table<(Date, Name), Mark> = store.Table(),
  absences: store.Table<(Date, Name), Mark> = store.Table(),
  people: store.Table<Name, Mark> = store.Table(),  // Everyone who has a token.
  leavers: store.Table<Name, Leaver, store.InMemory, LeaverIndexes> = store.Table(),
  pub readonly organizer: Name? = none,  // Each start saves one before it answers anyone.
}

pub Roster is store.Tables

pub fn Roster.new() -> Roster { Roster {} }

// Every turn is for a pool that exists.
pub spec fn Roster.is_valid(self) -> Bool {
  every key: TurnKey {
    if @turns.row(key) is not none { @pools.row(key.0) is not none }
  }
}

// Whether all that the organizer keeps is as it was in `before`.
pub spec fn Roster.has_same_setup(self, before: Roster) -> Bool {
  identical(self, Roster { ..before, away: @away, absences: @absences })
}

// Whether each child who is still seated has one of the households that they had in `before`, and
// each household one of its parents.
pub spec fn Roster.has_kept_families(self, before: Roster) -> Bool {
  (every name: Name {
    if before.children.row(name) is some(was) and @children.row(name) is some(now) {
      any household in was.households.names { now.households.names.has(household) }
    }
  })
    and every name: Name {
      if before.households.row(name) is some(was) {
        @households.row(name) is some(now) and any parent in was.parents { now.parents.has(parent) }
      }
    }
}

pub proof fn unchanged_families_are_kept(roster: Roster) { claim roster.has_kept_families(roster) }

// ## Changes

pub fn Roster.set_people(edit self, people: [Name], organizer: Name) {
  claim every person: Name { @has_token(person) == people.has(person) }
  claim identical(self, Roster { ..old self, people: @people, organizer })

  @organizer = organizer
  @people.clear()
  for person in people { @people.put(person, Mark {}) }
}

pub fn Roster.set_household(edit self, name: Name, parents: Parents) {
  claim if succeeds { @households.row(name)?.parents == parents }
  claim @households.differs_only_at(old @households, name)
  claim identical(self, Roster { ..old self, households: @households })

  if @households.get(name) is some(was) and not share_any(was.parents, parents) {
    fail Rejection.taken
  }

  if not @households.has(name) and @households.size() >= max_households { fail Rejection.full }
  @households.put(name, Household { parents })
}

// Sets the drivers for `first`'s weekday from that date on, and creates the pool if it's new.
pub fn Roster.set_turn(edit self, pool: Name, first: Date, drivers: RotaNames?) {
  // It's the only turn from that date on, and no earlier one, other weekday or other pool changes.
  claim if succeeds {
    every key: TurnKey {
      if key == (pool, first.weekday(), first) {
        @turns.row(key) is some(turn)
          and if drivers is some(names) {
            turn.drivers == Rota { names, anchor: first }
          } else {
            turn.drivers is none
          }
      } else if key.0 == pool and key.1 == first.weekday() and key.2 > first {
        @turns.row(key) is none
      } else {
        identical(@turns.row(key), (old @turns).row(key))
      }
    }
  }

  claim if succeeds {
    every name: Name {
      @has_pool(name) == (name == pool or (old self).has_pool(name))
    }
  }

  claim identical(self, Roster { ..old self, pools: @pools, turns: @turns })

  if not @pools.has(pool) {
    if drivers is none { fail Rejection.pool }
    if @pools.size() >= max_pools { fail Rejection.full }
    @pools.insert(pool, Mark {})
  }

  key: TurnKey = (pool, first.weekday(), first)
  replaced = turns_from(@turns, pool, first)
  for done, later in replaced {
    invariant every other: TurnKey {
      identical(
        @turns.row(other),
        if replaced[..done].has(other) { none } else { (old @turns).row(other) },
      )
    }

    @turns.remove(later)
  }

  if @turns.count_under(pool) >= max_turns_per_pool { fail Rejection.full }
  @turns.insert(key, Turn { drivers: drivers.map(names => Rota { names, anchor: first }) })
}

// Whether the seat is for the child who has this name, or who left with it.
spec fn Roster.is_same_child(self, name: Name, seat: Child) -> Bool {
  former = @children.row(name)?.households.names else @leavers.row(name)?.households
  households = former else return false
  any household in households { seat.households.names.has(household) }
}

pub fn Roster.set_child(edit self, name: Name, child: Child, first_open: Date) {
  claim if succeeds { @children.row(name) == child }
  claim @children.differs_only_at(old @children, name)
  claim identical(self, Roster { ..old self, children: @children, absences: @absences })

  // No other child is given a name that's in use or reserved.
  claim if succeeds and not (old self).is_same_child(name, child) {
    (old @children).row(name) is none
      and if @leavers.row(name) is some(leaver) { leaver.last_noted < first_open }
  }

  // A new child has no absences, and everyone else keeps theirs.
  claim if succeeds {
    every other: Name, date: Date {
      @is_absent(other, date)
        == ((old self).is_absent(other, date)
          and (other != name or (old self).is_same_child(name, child)))
    }
  }

  if not @pools.has(child.pool) { fail Rejection.pool }
  if not child.households.names.all(household => @households.has(household)) {
    fail Rejection.household
  }

  if @children.get(name) is some(was)
      and not share_any(was.households.names, child.households.names) {
    fail Rejection.taken
  }

  leaver = @leavers.get(name)
  is_new = not @children.has(name)
    and not (leaver is some(former) and share_any(former.households, child.households.names))
  if is_new and leaver is some(former) and former.last_noted >= first_open { fail Rejection.taken }

  is_joining = @pool_of(name) != child.pool
  if is_joining and @children.count_by(it => it.pool, child.pool) >= max_children_per_pool {
    fail Rejection.seats
  }

  // A free name can still have absences, on a day that's over but that other settings would open
  // again, or if it left before names were reserved.
  if is_new { remove_absences(edit @absences, name) }
  @children.put(name, child)
}

fn share_any(names: [Name], others: [Name]) -> Bool { names.any(name => others.has(name)) }

fn remove_absences(edit absences: store.Table<(Date, Name), Mark>, child: Name) {
  claim every key: (Date, Name) {
    (absences.row(key) is not none) == (key.1 != child and (old absences).row(key) is not none)
  }

  for key in absences.all().keys() {
    if key.1 == child { absences.remove(key) }
  }
}

// `last_noted` is the date of the last ride that has a note about the child, if any has.
pub fn Roster.remove_child(edit self, name: Name, last_noted: Date?) {
  claim @children.row(name) is none and @children.differs_only_at(old @children, name)
  claim @leavers.differs_only_at(old @leavers, name)
  claim identical(self, Roster { ..old self, children: @children, leavers: @leavers })

  // The name is kept for the households that the child has now.
  claim if succeeds {
    @leavers.row(name)?.last_noted == last_noted
      and if @leavers.row(name) is some(leaver) {
        leaver.households == (old @children).row(name)?.households.names
      }
  }

  child = @children.get(name) else fail Rejection.child
  @children.remove(name)
  if last_noted is some(date) {
    @leavers.put(name, Leaver { households: child.households.names, last_noted: date })
  } else {
    @leavers.remove(name)
  }
}

pub fn Roster.set_holiday(edit self, date: Date, is_holiday: Bool) {
  claim (@holidays.row(date) is not none) == is_holiday
  claim @holidays.differs_only_at(old @holidays, date)
  claim identical(self, Roster { ..old self, holidays: @holidays })

  if is_holiday { @holidays.put(date, Mark {}) } else { @holidays.remove(date) }
}

pub fn Roster.set_away(edit self, person: Name, date: Date, is_away: Bool) {
  claim (@away.row((date, person)) is not none) == is_away
  claim @away.differs_only_at(old @away, (date, person))
  claim every ride: RideId, substitute: Name? {
    @has_same_plan(old self, ride, substitute)
      or (ride.date == date and (old self).duty(ride, substitute).holder() == person)
  }

  claim identical(self, Roster { ..old self, away: @away })

  if is_away { @away.put((date, person), Mark {}) } else { @away.remove((date, person)) }
}

pub fn Roster.set_absent(edit self, child: Name, date: Date, is_absent: Bool) {
  claim (@absences.row((date, child)) is not none) == is_absent
  claim @absences.differs_only_at(old @absences, (date, child))
  claim every ride: RideId, substitute: Name? {
    @has_same_plan(old self, ride, substitute)
      or (ride.date == date and @pool_of(child) == ride.pool)
  }

  claim identical(self, Roster { ..old self, absences: @absences })

  if is_absent { @absences.put((date, child), Mark {}) } else { @absences.remove((date, child)) }
}

// ## Working out a ride

pub fn Roster.pool_of(self, child: Name) -> Name? { @children.get(child)?.pool }

// Returns the children who are no longer in the pool that they were in.
pub fn Roster.leavers_since(self, before: Roster) -> List<Name> {
  before.children.all().keys().filter(child => @pool_of(child) != before.pool_of(child))
}

// Returns each child who is in a pool that they weren't in, and that pool.
pub fn Roster.joiners_since(self, before: Roster) -> List<(Name, Name)> {
  var joiners = List<(Name, Name)>()
  _ = @children.all_changes(before.children, (name, was, now) => {
    if now is some(child) and was?.pool != child.pool { joiners.push((name, child.pool)) }
    true
  })

  joiners
}

// Returns the open rides that a change of turns or holidays may have given to someone who is away.
pub fn Roster.uncovered_since(self, before: Roster, first_open: Date) -> List<RideId> {
  var with_new_turns = Set<Name>()
  _ = @turns.all_changes(before.turns, (key, _, _) => {
    with_new_turns.add(key.0)
    true
  })

  @dates_with_anyone_away(first_open).flat_map(date => {
    is_reopened = before.holidays.has(date) and not @holidays.has(date)
    @uncovered_on(date, if is_reopened { @pool_names() } else { with_new_turns.keys() })
  })
}

// Returns every open ride whose turn belongs to someone who is away.
pub fn Roster.uncovered_from(self, first_open: Date) -> List<RideId> {
  @dates_with_anyone_away(first_open).flat_map(date => @uncovered_on(date, @pool_names()))
}

fn Roster.uncovered_on(self, date: Date, pools: [Name]) -> List<RideId> {
  pools
    .map(pool => RideId { date, pool })
    .filter(ride => @plan(ride, none).duty.holder() is some(holder) and @is_away(holder, date))
}

fn Roster.dates_with_anyone_away(self, first: Date) -> List<Date> {
  var dates = List<Date>(), next = @away.all().from(first).limit(1).keys()
  while next.first() is some((date, _)) {
    dates.push(date)
    next = @away.all().after(date).limit(1).keys()
  }

  dates
}

pub fn Roster.pool_names(self) -> List<Name> {
  claim every pool: Name { result.has(pool) == @has_pool(pool) }

  @pools.all().keys()
}

pub fn Roster.has_pool(self, pool: Name) -> Bool { @pools.has(pool) }

pub fn Roster.is_organizer(self, person: Name) -> Bool { @organizer == person }

pub fn Roster.has_token(self, person: Name) -> Bool { @people.has(person) }

pub fn Roster.people_with_tokens(self) -> Set<Name> { Set.of(@people.all().keys()) }

pub fn Roster.check_people(self, names: [Name]) {
  if not names.all(name => @has_token(name)) { fail Rejection.person }
}

pub fn Roster.is_away(self, person: Name, date: Date) -> Bool { @away.has((date, person)) }

pub fn Roster.is_absent(self, child: Name, date: Date) -> Bool { @absences.has((date, child)) }

// Who drives. `substitute` is whoever took the ride in its latest swap.
pub spec fn Roster.duty(self, ride: RideId, substitute: Name?) -> Duty {
  if @holidays.row(ride.date) is not none { return :holiday }
  rota = rota_for(@turns, ride) else return :no_turn
  holder = substitute else rota.name_on(ride.date)
  if @people.row(holder) is none { return :gone(holder) }
  if @away.row((ride.date, holder)) is none { :driving(holder) } else { :away(holder) }
}

// Whether the child is in the car, if it goes.
spec fn Roster.is_riding(self, child: Name, ride: RideId) -> Bool {
  @children.row(child)?.pool == ride.pool and @absences.row((ride.date, child)) is none
}

// Whether the person is in the household that has the child that week.
spec fn Roster.is_with(self, child: Name, person: Name, date: Date) -> Bool {
  @children.row(child) is some(seat)
    and @households.row(seat.households.name_on(date)) is some(household)
    and household.parents.has(person)
}

spec fn Roster.has_rider(self, person: Name, ride: RideId) -> Bool {
  any child: Name {
    @is_riding(child, ride) and @is_with(child, person, ride.date)
  }
}

// Whether the person is driving, or has a child in the car.
pub spec fn Roster.hears(self, person: Name, ride: RideId, substitute: Name?) -> Bool {
  duty = @duty(ride, substitute)
  duty == :driving(person) or (duty.holder() is not none and @has_rider(person, ride))
}

pub spec fn Roster.has_same_plan(self, before: Roster, ride: RideId, substitute: Name?) -> Bool {
  @duty(ride, substitute) == before.duty(ride, substitute) and every person: Name {
    @hears(person, ride, substitute) == before.hears(person, ride, substitute)
  }
}

pub proof fn only_pools_have_rides(roster: Roster, ride: RideId, substitute: Name?) {
  claim if roster.is_valid() and roster.duty(ride, substitute).holder() is not none {
    roster.has_pool(ride.pool)
  }
}

pub fn Roster.plan(self, ride: RideId, substitute: Name?) -> Plan {
  claim result.duty == @duty(ride, substitute)
  claim every child: Name {
    result.riders.has(child) == (result.duty.holder() is not none and @is_riding(child, ride))
  }

  claim every person: Name {
    result.parents.has(person) == (result.duty.holder() is not none and @has_rider(person, ride))
  }

  // Nobody is named to drive who can't sign in, or on a day when they're away or there's no school.
  claim if result.duty is :driving(driver) {
    @people.row(driver) is not none
      and @away.row((ride.date, driver)) is none
      and @holidays.row(ride.date) is none
  }

  if @holidays.has(ride.date) { return Plan { duty: :holiday } }
  drivers = drivers_of(@turns, ride) else return Plan { duty: :no_turn }
  holder = substitute else drivers.name_on(ride.date)
  var plan = Plan { duty: @duty_of(holder, ride.date) }
  for (name, child) in @children_in(ride.pool) {
    if @is_absent(name, ride.date) { continue }
    plan.riders.push(name)
    plan.parents.extend(@parents_in(child.households.name_on(ride.date)))
  }

  prove every person: Name {
    plan.parents.has(person) == any child in plan.riders { @is_with(child, person, ride.date) }
  }

  prove every child: Name { plan.riders.has(child) == @is_riding(child, ride) }
  plan
}

fn Roster.duty_of(self, holder: Name, date: Date) -> Duty {
  if not @has_token(holder) { return :gone(holder) }
  if @is_away(holder, date) { :away(holder) } else { :driving(holder) }
}

// Whether the person is in any of the child's households.
pub spec fn Roster.has_child(self, person: Name, child: Name) -> Bool {
  @children.row(child) is some(seat) and any name in seat.households.names {
    @households.row(name) is some(household) and household.parents.has(person)
  }
}

// Whether the person has a child in the ride's pool, or takes turns on its weekday. Whose week it
// is doesn't matter.
pub spec fn Roster.has_member(self, person: Name, ride: RideId) -> Bool {
  (rota_for(@turns, ride) is some(rota) and rota.names.has(person)) or any child: Name {
    @children.row(child)?.pool == ride.pool and @has_child(person, child)
  }
}

pub fn Roster.is_member(self, person: Name, ride: RideId) -> Bool {
  claim result == @has_member(person, ride)

  if drivers_of(@turns, ride) is some(drivers) and drivers.names.has(person) { return true }
  @children_in(ride.pool).any(((name, _)) => @is_parent(person, name))
}

// Whoever may not is a stranger to the ride.
pub spec fn Roster.may_see(self, person: Name, ride: RideId, substitute: Name?) -> Bool {
  @organizer == person or @has_member(person, ride) or substitute == person
}

// Returns everyone who may see the ride.
pub fn Roster.viewers(self, ride: RideId, substitute: Name?) -> Set<Name> {
  claim every person: Name { result.has(person) == @may_see(person, ride, substitute) }

  var people = Set<Name>()
  children = @children_in(ride.pool)
  for done, (_, child) in children {
    invariant every person: Name {
      people.has(person) == any row in children[..done] { @has_child(person, row.0) }
    }

    people.extend(@parents_of(child))
  }

  if drivers_of(@turns, ride) is some(drivers) { people.extend(drivers.names) }
  if substitute is some(name) { people.add(name) }
  if @organizer is some(name) { people.add(name) }
  people
}

pub fn Roster.is_parent(self, person: Name, child_name: Name) -> Bool {
  claim result == @has_child(person, child_name)

  child = @children.get(child_name) else return false
  child.households.names.any(household => @parents_in(household).has(person))
}

fn Roster.children_in(self, pool: Name) -> List<(Name, Child)> {
  claim every (name, child) in result {
    identical(@children.row(name), some(child)) and child.pool == pool
  }

  claim every name: Name {
    if @children.row(name)?.pool == pool { result.any(row => row.0 == name) }
  }

  @children.all_with_key(it => it.pool, pool).to_list()
}

fn Roster.parents_of(self, child: Child) -> List<Name> {
  claim every person: Name {
    result.has(person) == any name in child.households.names {
      @households.row(name) is some(household) and household.parents.has(person)
    }
  }

  var parents = List<Name>()
  for household in child.households.names { parents.extend(@parents_in(household)) }
  parents
}

fn Roster.parents_in(self, household: Name) -> Parents {
  @households.get(household)?.parents else panic("a child's households are never removed")
}
