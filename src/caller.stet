// Who is making a request, and what the broker's settings say about them and everyone else.
import time { Date }
import ./calendar { Calendar }
import ./names { Name }

// The settings that the rules depend on. `people` is everyone who has a token. A start saves them
// and the organizer in the roster.
pub data School { organizer: Name, people: Set<Name>, calendar: Calendar }

// `first_open` is the earliest date whose rides aren't over at the time of the request.
pub data Caller { name: Name, school: read School, first_open: Date }

pub fn Caller.is_organizer(self) -> Bool { @name == @school.organizer }

pub fn School.caller(self, name: Name, now: Moment) -> Caller {
  Caller { name, school: self, first_open: @calendar.first_open_date(now) }
}
