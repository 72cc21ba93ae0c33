// Who is making a request, and what the broker's settings say about them and everyone else.
import ./names { Name }
import ./rejection { Rejection }

// The settings that the rules depend on. `people` is everyone who has a token.
pub data School { organizer: Name, people: Set<Name> }

pub data Caller { name: Name, school: read School }

pub fn Caller.is_organizer(self) -> Bool { @name == @school.organizer }

pub fn School.check_person(self, name: Name) {
  if not @people.has(name) { fail Rejection.person }
}
