// What the roster says about one ride.
import time { Date }
import ./names { Name }

// A ride is one pool's car on one date. The date comes first, so that old rides sort first.
pub data RideId { date: Date, pool: Name }

pub RideId is Ordered

// Who is driving, or why nobody is.
pub type Duty =
  | driving(Name)
  | away(Name)  // It's this person's ride, but they can't drive that day.
  | gone(Name)  // It's this person's ride, but they have no token.
  | holiday
  | no_turn

pub fn Duty.driver(self) -> Name? {
  if self is :driving(name) { name } else { none }
}

// Whose ride it is, whether or not they can drive it.
pub fn Duty.holder(self) -> Name? {
  match self {
    :driving(name) | :away(name) | :gone(name) => name
    :holiday | :no_turn => none
  }
}

// A ride is its holder's to give. While they're gone, it's the organizer's too.
pub fn Duty.may_be_given_by(self, person: Name, organizer: Name?) -> Bool {
  @holder() == person or (self is :gone(_) and organizer == person)
}

// Whether children are waiting for a ride that nobody is going to drive.
pub fn Duty.needs_cover(self) -> Bool { self is :away(_) | :gone(_) }

// `parents` are those whose households have the `riders` that week.
pub data Plan { duty: Duty, riders: List<Name> = [], parents: Set<Name> = Set() }

// The people that the ride's notes go to.
pub fn Plan.audience(self) -> Set<Name> {
  claim every person: Name {
    result.has(person) == (@parents.has(person) or @duty == :driving(person))
  }

  var people = copy @parents
  if @duty.driver() is some(driver) { people.add(driver) }
  people
}
