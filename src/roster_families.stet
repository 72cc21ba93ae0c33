// Households and their children, and the rules that keep a name from passing to another family.
part of roster

const max_households = 5_000
const max_children_per_pool = 8

// Whether each child who is still seated has one of the households that they had in `before`, and
// each household one of its parents.
pub spec fn Roster.has_kept_families(self, before: Roster) -> Bool {
  (every name: Name {
    if before.children.row(name) is some(was) and @children.row(name) is some(now) {
      any household in was.households.names { now.households.names.has(household) }
    }
  })
    and every name: Name {
      if before.households.row(name) is some(was) {
        @households.row(name) is some(now) and any parent in was.parents { now.parents.has(parent) }
      }
    }
}

pub proof fn unchanged_families_are_kept(roster: Roster) { claim roster.has_kept_families(roster) }

pub fn Roster.set_household(edit self, name: Name, parents: Parents) {
  claim if succeeds { @households.row(name)?.parents == parents }
  claim @households.differs_only_at(old @households, name)
  claim identical(self, Roster { ..old self, households: @households })

  if @households.get(name) is some(was) and not share_any(was.parents, parents) {
    fail Rejection.taken
  }

  if not @households.has(name) and @households.size() >= max_households { fail Rejection.full }
  @households.put(name, Household { parents })
}

// Whether the seat is for the child who has this name, or who left with it.
spec fn Roster.is_same_child(self, name: Name, seat: Child) -> Bool {
  former = @children.row(name)?.households.names else @leavers.row(name)?.households
  households = former else return false
  any household in households { seat.households.names.has(household) }
}

pub fn Roster.set_child(edit self, name: Name, child: Child, first_open: Date) {
  claim if succeeds { @children.row(name) == child }
  claim @children.differs_only_at(old @children, name)
  claim identical(self, Roster { ..old self, children: @children, absences: @absences })

  // No other child is given a name that's in use or reserved.
  claim if succeeds and not (old self).is_same_child(name, child) {
    (old @children).row(name) is none
      and if @leavers.row(name) is some(leaver) { leaver.last_noted < first_open }
  }

  // A new child has no absences, and everyone else keeps theirs.
  claim if succeeds {
    every other: Name, date: Date {
      @is_absent(other, date)
        == ((old self).is_absent(other, date)
          and (other != name or (old self).is_same_child(name, child)))
    }
  }

  if not @pools.has(child.pool) { fail Rejection.pool }
  if not child.households.names.all(household => @households.has(household)) {
    fail Rejection.household
  }

  use = @use_of_name(name, child.households.names, first_open)
  if use is :taken { fail Rejection.taken }

  is_joining = @pool_of(name) != child.pool
  if is_joining and @children.count_by(it => it.pool, child.pool) >= max_children_per_pool {
    fail Rejection.seats
  }

  // A free name can still have absences, on a day that's over but that other settings would open
  // again, or if it left before names were reserved.
  if use is :free { remove_absences(edit @absences, name) }
  @children.put(name, child)
}

// What a child's name means to the households that want a seat under it.
type NameUse = same_child | free | taken

// A name is a child's while they're seated. Once they've left, it's kept from other families until
// their last noted ride is over.
fn Roster.use_of_name(self, name: Name, households: [Name], first_open: Date) -> NameUse {
  if @children.get(name) is some(seated) {
    return if share_any(seated.households.names, households) { :same_child } else { :taken }
  }

  leaver = @leavers.get(name) else return :free
  if share_any(leaver.households, households) { return :same_child }
  if leaver.last_noted >= first_open { :taken } else { :free }
}

fn share_any(names: [Name], others: [Name]) -> Bool { names.any(name => others.has(name)) }

fn remove_absences(edit absences: store.Table<(Date, Name), Mark>, child: Name) {
  claim every key: (Date, Name) {
    (absences.row(key) is not none) == (key.1 != child and (old absences).row(key) is not none)
  }

  for key in absences.all().keys() {
    if key.1 == child { absences.remove(key) }
  }
}

// `last_noted` is the date of the last ride that has a note about the child, if any has.
pub fn Roster.remove_child(edit self, name: Name, last_noted: Date?) {
  claim @children.row(name) is none and @children.differs_only_at(old @children, name)
  claim @leavers.differs_only_at(old @leavers, name)
  claim identical(self, Roster { ..old self, children: @children, leavers: @leavers })

  // The name is kept for the households that the child has now.
  claim if succeeds {
    @leavers.row(name)?.last_noted == last_noted
      and if @leavers.row(name) is some(leaver) {
        leaver.households == (old @children).row(name)?.households.names
      }
  }

  child = @children.get(name) else fail Rejection.child
  @children.remove(name)
  if last_noted is some(date) {
    @leavers.put(name, Leaver { households: child.households.names, last_noted: date })
  } else {
    @leavers.remove(name)
  }
}

// Returns the children who are no longer in the pool that they were in, whether they've moved to
// another or left the roster.
pub fn Roster.out_of_pool_since(self, before: Roster) -> List<Name> {
  before.children.all().keys().filter(child => @pool_of(child) != before.pool_of(child))
}

// Returns each child who is in a pool that they weren't in, and that pool.
pub fn Roster.new_to_pool_since(self, before: Roster) -> List<(Name, Name)> {
  var joiners = List<(Name, Name)>()
  _ = @children.all_changes(before.children, (name, was, now) => {
    if now is some(child) and was?.pool != child.pool { joiners.push((name, child.pool)) }
    true
  })

  joiners
}

pub fn Roster.pool_of(self, child: Name) -> Name? { @children.get(child)?.pool }

fn Roster.children_in(self, pool: Name) -> List<(Name, Child)> {
  claim every (name, child) in result {
    identical(@children.row(name), some(child)) and child.pool == pool
  }

  claim every name: Name {
    if @children.row(name)?.pool == pool { result.any(row => row.0 == name) }
  }

  @children.all_with_key(it => it.pool, pool).to_list()
}

fn Roster.parents_in(self, household: Name) -> Parents {
  @households.get(household)?.parents else panic("a child's households are never removed")
}
