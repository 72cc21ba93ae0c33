// Who may see a ride.
part of roster

// Whether the person is in any of the child's households.
pub spec fn Roster.has_child(self, person: Name, child: Name) -> Bool {
  @children.row(child) is some(seat) and any name in seat.households.names {
    @households.row(name) is some(household) and household.parents.has(person)
  }
}

// Whether the person has a child in the ride's pool, or takes turns on its weekday. Whose week it
// is doesn't matter.
pub spec fn Roster.has_member(self, person: Name, ride: RideId) -> Bool {
  (rota_for(@turns, ride) is some(rota) and rota.names.has(person)) or any child: Name {
    @children.row(child)?.pool == ride.pool and @has_child(person, child)
  }
}

// Whoever may not is a stranger to the ride.
pub spec fn Roster.may_see(self, person: Name, ride: RideId, substitute: Name?) -> Bool {
  @organizer == person or @has_member(person, ride) or substitute == person
}

pub fn Roster.is_member(self, person: Name, ride: RideId) -> Bool {
  claim result == @has_member(person, ride)

  if drivers_of(@turns, ride) is some(drivers) and drivers.names.has(person) { return true }
  @children_in(ride.pool).any(((name, _)) => @is_parent(person, name))
}

// Returns everyone who may see the ride.
pub fn Roster.viewers(self, ride: RideId, substitute: Name?) -> Set<Name> {
  claim every person: Name { result.has(person) == @may_see(person, ride, substitute) }

  var people = Set<Name>()
  children = @children_in(ride.pool)
  for done, (_, child) in children {
    invariant every person: Name {
      people.has(person) == any row in children[..done] { @has_child(person, row.0) }
    }

    people.extend(@parents_of(child))
  }

  if drivers_of(@turns, ride) is some(drivers) { people.extend(drivers.names) }
  if substitute is some(name) { people.add(name) }
  if @organizer is some(name) { people.add(name) }
  people
}

pub fn Roster.is_parent(self, person: Name, child_name: Name) -> Bool {
  claim result == @has_child(person, child_name)

  child = @children.get(child_name) else return false
  child.households.names.any(household => @parents_in(household).has(person))
}

fn Roster.parents_of(self, child: Child) -> List<Name> {
  claim every person: Name {
    result.has(person) == any name in child.households.names {
      @households.row(name) is some(household) and household.parents.has(person)
    }
  }

  var parents = List<Name>()
  for household in child.households.names { parents.extend(@parents_in(household)) }
  parents
}
