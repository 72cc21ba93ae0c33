import tzdata

fn first_open(over_at: TimeOfDay?, now: Str) -> Text {
  calendar = Calendar { zone: tzdata.load("America/New_York") else panic("no zone"), over_at }
  "{calendar.first_open_date(time.parse(now) else panic("not a time"))}"
}

test "a day's rides are over at midnight on the school's clocks, in winter and in summer" {
  expect first_open(none, "2027-03-05T04:59:59Z") == "2027-03-04"
  expect first_open(none, "2027-03-05T05:00:00Z") == "2027-03-05"
  expect first_open(none, "2027-03-19T03:59:59Z") == "2027-03-18"
  expect first_open(none, "2027-03-19T04:00:00Z") == "2027-03-19"
}

test "or at the time that was chosen" {
  expect first_open(TimeOfDay.of(18, 0, 0), "2027-03-04T22:59:59Z") == "2027-03-04"
  expect first_open(TimeOfDay.of(18, 0, 0), "2027-03-04T23:00:00Z") == "2027-03-05"
  expect first_open(TimeOfDay.of(18, 0, 0), "2027-03-05T05:00:00Z") == "2027-03-05"
}

test "a new week begins on each Monday" (date: Date) {
  next = date.plus_days(1) else return
  expect week_number(next) - week_number(date) == if next.weekday() == 1 { 1 } else { 0 }
}

test "a ride that's over stays over when the clocks change" {
  (name, change) = each(
    ("America/New_York", "2027-03-14T07:00:00Z"),
    ("America/New_York", "2027-11-07T06:00:00Z"),
    ("America/Santiago", "2027-04-04T03:00:00Z"),  // From midnight back to 23:00.
  )
  over_at = each(none, TimeOfDay.of(1, 30, 0), TimeOfDay.of(2, 30, 0), TimeOfDay.of(23, 30, 0))
  calendar = Calendar { zone: tzdata.load(name) else panic("no zone"), over_at }
  start = (time.parse(change) else panic("not a time")) - 12h
  dates = List.filled_by(24 * 12 + 13, i => calendar.first_open_date(start + 5m * i))
  expect dates.is_sorted() and dates[0] < dates[dates.size - 1]
}
