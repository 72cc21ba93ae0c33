// Who is making a request, and when. The roster says whether they're the organizer.
import time { Date }
import ./calendar { Calendar }
import ./names { Name }

// `first_open` is the earliest date whose rides aren't over at the time of the request.
pub data Caller { name: Name, first_open: Date }

pub fn Caller.new(name: Name, calendar: Calendar, now: Moment) -> Caller {
  Caller { name, first_open: calendar.first_open_date(now) }
}
