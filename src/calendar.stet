// The school's dates: which rides are over, and which week a date is in.
import time { Date, TimeOfDay }
import zone { LocalTime, Zone }
import ./rejection { Rejection }

const max_days_ahead = 366

// Each day's rides are over at `over_at` on the school's clocks, or without it at midnight.
pub data Calendar { zone: Zone, over_at: TimeOfDay? }

// Returns the earliest date whose rides aren't over.
pub fn Calendar.first_open_date(self, now: Moment) -> Date {
  local = @zone.to_local(now)
  if @over_at is some(end) and @has_reached(LocalTime { ..local, time: end }, now) {
    return local.date.plus_days(1) else panic("the clock is before the end of the year 9999")
  }

  local.date
}

// A time that comes twice, as the clocks go back, is reached the first time and stays reached.
fn Calendar.has_reached(self, wall: LocalTime, now: Moment) -> Bool {
  if @zone.to_moment(wall) is :ambiguous(first, _) { return now >= first }
  @zone.to_local(now).time.ms_since_midnight() >= wall.time.ms_since_midnight()
}

// Returns the earliest date that's open under any Calendar. The last time zone is 12 hours behind.
pub fn first_open_anywhere(now: Moment) -> Date { time.date(now - 12h) }

// A request may only be about a date whose rides aren't over, and that's within a year.
pub spec fn refusal(date: Date, first_open: Date) -> Rejection? {
  days_ahead = date.day_number() - first_open.day_number()
  if days_ahead < 0 { :over } else if days_ahead > 366 { :far } else { none }
}

pub fn check_open(date: Date, first_open: Date) {
  claim if refusal(date, first_open) is some(reason) { fails e and e == reason } else { succeeds }

  if date < first_open { fail Rejection.over }
  if time.days_between(first_open, date) > max_days_ahead { fail Rejection.far }
}

// Both ends are included.
pub data Span { first: Date, last: Date }

pub spec fn Span.refusal(self, first_open: Date) -> Rejection? {
  if @last < @first { return :order }
  refusal(@first, first_open) else refusal(@last, first_open)
}

pub fn Span.open_dates(self, first_open: Date) -> List<Date> {
  if @last < @first { fail Rejection.order }
  check_open(@first, first_open)
  check_open(@last, first_open)
  @first.through(@last)
}

// Weeks begin on Monday. Unlike ISO weeks they don't start again each year, so a year of 53 weeks
// doesn't give anyone two in a row.
pub fn week_number(date: Date) -> Int {
  // Week 0 began on Monday 1969-12-29.
  claim date.day_number() == -3 + 7 * result + (date.weekday() - 1)

  (date.day_number() + 3).floor_div(7)
}
